// Finds an Accept that has only just come to be where it is, since a press on it may have been
// meant for another plot.
import ../../src/checks { Checklist, ListedPlot, Revision }
import ../../src/farms { ListedFarm }
import ../../src/trials { Summary }

// All that decides where the buttons of the Checks tab are.
pub data Arrangement { heading: Summary, list: Checklist }

// It leaves out what moves nothing: the counts of farms, and the statuses of a card's other plots.
pub fn Arrangement.new(trial: Summary, list: Checklist) -> Arrangement {
  plots =
    list.plots.map(plot => ListedPlot { ..plot, farm: ListedFarm { ..plot.farm, statuses: [] } })
  Arrangement {
    heading: Summary { ..trial, farm_count: 0, complete_count: 0 },
    list: Checklist { ..list, plots },
  }
}

pub type OwnStep = acceptance | query

// These aren't the screen's own, since it starts over if Back finds that the list has changed.
var on_screen: Arrangement? = none
var in_last_second: List<Arrangement> = []
var own_steps = Map<Revision, OwnStep>()

// The Checks tab keeps this running for as long as it shows this arrangement.
pub fn while_showing(shown: Arrangement) {
  @on_screen = shown
  on_exit(() => remember(shown))

  // Once the list has settled, a step on a revision that has left it can't explain any change.
  await next_draw()
  await until @in_last_second.is_empty()
  @own_steps.retain((revision, _) => shown.list.plots.any(plot => plot.revision == revision))
  await until false
}

action remember(replaced: Arrangement) {
  overlap if running

  @in_last_second.push(replaced)
  await next_draw()
  await sleep(1s)
  _ = @in_last_second.remove(0)
}

// Call this once a step has been saved, with the revision that it was made on.
pub fn note_own_step(revision: Revision, step: OwnStep) { @own_steps[revision] = step }

pub fn may_have_just_moved(revision: Revision) -> Bool {
  @on_screen is some(now) and @in_last_second.any(earlier => {
    not is_own_doing(earlier, now) or has_taken_anothers_place(revision, earlier, now)
  })
}

// Whether the breeder's own steps account for all that has changed. Anyone else's change could move
// any card, since even one that leaves the end of the list can scroll the page.
fn is_own_doing(earlier: Arrangement, now: Arrangement) -> Bool {
  queried = earlier.list.plots.filter(plot => @own_steps.get(plot.revision) == :query)
  expected = earlier.without(plot => @own_steps.has(plot.revision))
  expected == now.without(plot => {
    @own_steps.has(plot.revision) or queried.any(was => is_query_of(plot, was.revision))
  })
}

fn Arrangement.without(self, is_left_out: fn(ListedPlot) -> Bool) -> Arrangement {
  plots = @list.plots.filter(plot => not is_left_out(plot))
  Arrangement { ..self, list: Checklist { ..@list, plots } }
}

fn is_query_of(plot: ListedPlot, was: Revision) -> Bool {
  plot.status is :queried and Revision { ..plot.revision, check_id: was.check_id } == was
}

// Her own step moves the later cards up when its reply comes, which may be as she reaches for one.
// She only expects a new card in the place of one that she has dealt with.
fn has_taken_anothers_place(revision: Revision, earlier: Arrangement, now: Arrangement) -> Bool {
  place = now.list.plots.find_where(plot => plot.revision == revision) else return true
  was_there = earlier.list.plots.get(place)?.revision else return true
  was_there != revision and not @own_steps.has(was_there)
}
