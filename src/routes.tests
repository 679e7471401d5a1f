// Takes a trial through generated steps, on the server and in a plain model of NOTES.md, and
// compares what each accepts and shows. The model shares no code with the server.
import calls { Edit }
import server/scenarios { TestClient, kill, start }
import ../share/harvest { Finding, Outcome, harvested }
import ../share/plan { Variety }
import ./farms { assign, farm_named }
import ./main { play }
import ./people { invited }
import ./plots { Event }
import ./trials { as_seen, plan_of, set_varieties }

// There are few of each, so that steps often meet.
type Officer = ada | musa
type Place = gboko | ikom
type Name = hardy | bounty | local | early
type Slot = Int where 0 <= it < 3

table Crop | kg_per_hectare: Int? | outcome: Outcome {
  good     | 20_000               | harvested(20, 40)
  poor     | 5_000                | harvested(20, 10)
  lost     | 0                    | :failed(:drought)
  unknown  | none                 | :missing
}

type Step =
  | report(Officer, Place, Slot, Crop)
  | report_all(Place, Crop)
  | reassign(Place, Officer)
  | rename(Slot, Name)
  | swap_names
  | add_variety(Name)
  | remove_variety(Slot)
  | close_or_reopen
  | crash

type Steps = List<Step> where it.size <= 24

data Plot { id: Int, name: Name }
data Told { place: Place, plot: Plot, crop: Crop }

data Model {
  plots: List<Plot> = [Plot { id: 1, name: :hardy }, Plot { id: 2, name: :bounty }],
  officers: List<Officer> = [:ada, :musa],  // by place
  told: List<Told> = [],                    // oldest first
  last_holders: Map<Name, Int> = Map(),     // since the first report
  is_closed: Bool = false,
}

fn Model.crop_on(self, place: Place, plot: Plot) -> Crop {
  @told.last_where(it => it.place == place and it.plot.id == plot.id)?.crop else :unknown
}

fn Model.is_reported(self, id: Int) -> Bool { @told.any(it => it.plot.id == id) }

// These two return whether the step is allowed.

fn Model.report(edit self, officer: Officer, place: Place, plot: Plot, crop: Crop) -> Bool {
  if @is_closed or @officers[Int(place)] != officer { return false }
  if crop != @crop_on(place, plot) { @told.push(Told { place, plot, crop }) }
  true
}

fn Model.replan(edit self, plots: [Plot]) -> Bool {
  if @is_closed or plots.size < 2 or Set.of(plots.map(it => it.name)).size < plots.size {
    return false
  }

  if @told.any(told => not plots.any(it => it.id == told.plot.id)) { return false }
  if not @told.is_empty() {
    for plot in @plots { @last_holders[plot.name] = plot.id }
  }

  for plot in plots {
    holder = @last_holders.get(plot.name) else continue
    if holder != plot.id and (@is_reported(holder) or @is_reported(plot.id)) { return false }
  }

  @plots = plots
  true
}

data Running {
  bisi: TestClient,
  officers: List<(TestClient, Text)>,
  trial_id: Text,
  farm_ids: List<Text>,
}

fn started() -> Running {
  (bisi, _) = invited("bisi", :breeder)
  officers = Officer.all.map(officer => invited(officer.name))
  trial_id = bisi.send(Server.trials.start(plan_of(["hardy", "bounty"])))
  farm_ids = Place.all.map(
    place => bisi.send(Server.farms.add(trial_id, farm_named(place.name, officers[Int(place)].1)))
  )
  Running { bisi, officers, trial_id, farm_ids }
}

// A broken rule or a panic isn't a refusal.
fn is_accepted(send: fn() fails calls.CallError) -> Bool {
  send() catch e {
    expect e.kind is :invalid | :forbidden | :not_found
    return false
  }

  true
}

fn Running.report(self, edit model: Model, officer: Officer, place: Place, plot: Plot, crop: Crop) {
  change = Edit.of(
    Finding { outcome: model.crop_on(place, plot).outcome },
    Finding { outcome: crop.outcome },
  )
  call = Server.plots.report(
    @farm_ids[Int(place)],
    Variety { id: plot.id, name: plot.name.name },
    change,
  )
  expect is_accepted(() => { _ = @officers[Int(officer)].0.send(call) })
    == model.report(officer, place, plot, crop)
}

fn Running.replan(self, edit model: Model, plots: [Plot]) {
  if plots.size < 2 { return }  // The plan's type rules that out.
  varieties = plots.map(it => (it.id, it.name.name))
  expect is_accepted(() => set_varieties(@bisi, @trial_id, varieties)) == model.replan(plots)
}

fn Running.take_step(self, edit model: Model, step: Step, new_id: Int) {
  var plots = copy model.plots
  match step {
    :report(officer, place, slot, crop) =>
      @report(edit model, officer, place, plots[slot % plots.size], crop)
    :report_all(place, crop) => for plot in plots {
      officer = model.officers[Int(place)]
      @report(edit model, officer, place, plot, crop)
    }
    :reassign(place, officer) => {
      expect is_accepted(() => assign(@bisi, @farm_ids[Int(place)], @officers[Int(officer)].1))
        == not model.is_closed
      if not model.is_closed { model.officers[Int(place)] = officer }
    }
    :rename(slot, name) => {
      plots[slot % plots.size].name = name
      @replan(edit model, plots)
    }
    :swap_names => {
      (first, second) = (plots[0].name, plots[1].name)
      plots[0].name = second
      plots[1].name = first
      @replan(edit model, plots)
    }
    :add_variety(name) => {
      plots.insert(0, Plot { id: new_id, name })
      @replan(edit model, plots)
    }
    :remove_variety(slot) => {
      _ = plots.remove(slot % plots.size)
      @replan(edit model, plots)
    }
    :close_or_reopen => {
      seen = as_seen(@bisi, @trial_id)
      if model.is_closed {
        @bisi.send(Server.trials.reopen(seen))
      } else {
        @bisi.send(Server.trials.close(seen))
      }

      model.is_closed = not model.is_closed
    }
    :crash => {
      kill()
      start([])
    }
  }
}

fn Running.compare_with(self, model: Model) {
  results = @bisi.send(Server.results.of_trial(@trial_id))
  expect results.varieties.map(it => it.name[..]) == model.plots.map(it => it.name.name)
  expect results.farms.size + results.waiting.size == 2
  for place in Place.all {
    crops = model.plots.map(plot => model.crop_on(place, plot))
    charted = results.farms.first_where(it => it.name == place.name)
    expect (charted is none) == crops.has(:unknown)
    if charted is some(farm) {
      expect farm.harvest.yields.map(kg => some(Int(kg))) == crops.map(it => it.kg_per_hectare)
      expect farm.has_failed == crops.map(it => it is :lost)
    }

    book = @bisi.send(Server.plots.field_book(@farm_ids[Int(place)]))
    expect book.plots.map(it => it.finding.outcome) == crops.map(it => it.outcome)
    expect book.history.reversed().map(it => (it.reported_as else it.variety, it.event))
      == model.told
        .filter(it => it.place == place)
        .map(
          it => (
            some(Text(it.plot.name.name)),
            Event.reported(Finding { outcome: it.crop.outcome }),
          )
        )
  }
}

test "the server agrees with a plain list of reports" (steps: Steps) with scenarios {
  set_time_limit(5m)
  play(() => {
    running = started()
    var model = Model {}
    for i, step in steps {
      running.take_step(edit model, step, 3 + i)
      running.compare_with(model)
    }
  })
}
