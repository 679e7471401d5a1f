// Takes a trial through generated steps, on the server and in a plain model of NOTES.md, and
// compares what each accepts and shows. The model shares no code with the server.
import calls { Edit }
import server/scenarios { TestClient, kill, start }
import ../share/harvest { Finding, Outcome, harvested }
import ../share/plan { Variety }
import ./asides { restore_farm, set_farm_aside }
import ./checks { accept_plot, plot_as_seen, query_plot }
import ./farms { assign }
import ./handovers { hand_over }
import ./helpers { farm_named }
import ./history { Event }
import ./main { play }
import ./people { invited }
import ./plots
import ./trials { as_seen, plan_of, set_varieties }

// There are few of each, so that steps often meet.
type Officer = ada | musa
type Place = gboko | ikom
type Name = hardy | bounty | local | early
type Slot = Int where 0 <= it < 3

table Crop | kg_per_hectare: Int? | outcome: Outcome {
  good     | 20_000               | harvested(20, 40)
  poor     | 5_000                | harvested(20, 10)
  huge     | 70_000               | harvested(20, 140)
  lost     | 0                    | :failed(:drought)
  unknown  | none                 | :missing
}

type Step =
  | report(Officer, Place, Slot, Crop)
  | report_all(Place, Crop)
  | reassign(Place, Officer)
  | hand_over(Officer, Officer)
  | rename(Slot, Name)
  | swap_names
  | add_variety(Name)
  | remove_variety(Slot)
  | ask(Place, Slot)
  | reply(Officer, Place, Slot)
  | accept(Place, Slot)
  | set_aside_or_restore(Place)
  | close_or_reopen
  | crash

type Steps = List<Step> where it.size <= 24

data Plot { id: Int, name: Name }
data Told { place: Place, plot: Plot, crop: Crop }

// Where a plot's checks stand. It's updated at each step, where the server works it out afresh.
type Mark = asked | answered | accepted

data Model {
  plots: List<Plot> = [Plot { id: 1, name: :hardy }, Plot { id: 2, name: :bounty }],
  officers: List<Officer> = [:ada, :musa],  // by place
  told: List<Told> = [],                    // oldest first
  last_holders: Map<Name, Int> = Map(),     // since the first report
  marks: Map<(Place, Int), Mark> = Map(),
  set_aside: List<Bool> = [false, false],  // by place
  history_sizes: List<Int> = [0, 0],       // by place
  is_closed: Bool = false,
}

fn Model.crop_on(self, place: Place, plot: Plot) -> Crop {
  @told.last_where(it => it.place == place and it.plot.id == plot.id)?.crop else :unknown
}

fn Model.is_reported(self, id: Int) -> Bool { @told.any(it => it.plot.id == id) }

fn Model.is_odd(self, place: Place, plot: Plot) -> Bool {
  kg = @crop_on(place, plot).kg_per_hectare else 0
  others = @plots
    .filter(it => it != plot)
    .map(it => @crop_on(place, it).kg_per_hectare else 0)
    .filter(it => it > 0)
  is_apart = others.all(it => kg > 3 * it) or others.all(it => 3 * kg < it)
  kg > 60_000 or (kg > 0 and not others.is_empty() and is_apart)
}

// The word in the spreadsheet.
fn Model.status(self, place: Place, plot: Plot) -> Text {
  match @marks.get((place, plot.id)) {
    some(:asked) => "queried"
    some(mark) => mark.name
    none => if @is_odd(place, plot) and not @set_aside[Int(place)] { "odd" } else { "" }
  }
}

fn Model.is_listed(self, place: Place, plot: Plot) -> Bool {
  @status(place, plot) is "answered" | "odd" | "queried"
}

// These four return whether the step is allowed.

fn Model.mark(edit self, place: Place, plot: Plot, mark: Mark) -> Bool {
  is_waiting = @status(place, plot) == "queried"
  is_allowed = match mark {
    :asked => @crop_on(place, plot) is not :unknown and not is_waiting
    :answered => is_waiting
    :accepted => @is_listed(place, plot)
  }

  if @is_closed or not is_allowed { return false }
  @marks[(place, plot.id)] = mark
  @history_sizes[Int(place)] += 1
  true
}

fn Model.report(edit self, officer: Officer, place: Place, plot: Plot, crop: Crop) -> Bool {
  if @is_closed or @officers[Int(place)] != officer { return false }
  if crop == @crop_on(place, plot) { return true }
  @told.push(Told { place, plot, crop })
  @history_sizes[Int(place)] += 1
  if @marks.swap_remove((place, plot.id)) is some(:asked | :answered) {
    @marks[(place, plot.id)] = :answered
  }

  true
}

fn Model.hand_over(edit self, giver: Officer, taker: Officer) -> Bool {
  if @is_closed or giver == taker or not @officers.has(giver) { return false }
  @officers = @officers.map(it => if it == giver { taker } else { it })
  true
}

fn Model.replan(edit self, plots: [Plot]) -> Bool {
  if @is_closed or plots.size < 2 or Set.of(plots.map(it => it.name)).size < plots.size {
    return false
  }

  if @told.any(told => not plots.any(it => it.id == told.plot.id)) { return false }
  if not @told.is_empty() {
    for plot in @plots { @last_holders[plot.name] = plot.id }
  }

  for plot in plots {
    holder = @last_holders.get(plot.name) else continue
    if holder != plot.id and (@is_reported(holder) or @is_reported(plot.id)) { return false }
  }

  @plots = plots
  true
}

data Running {
  bisi: TestClient,
  officers: List<(TestClient, Text)>,
  trial_id: Text,
  farm_ids: List<Text>,
}

fn started() -> Running {
  (bisi, _) = invited("bisi", :breeder)
  officers = Officer.all.map(officer => invited(officer.name))
  trial_id = bisi.send(Server.trials.start(plan_of(["hardy", "bounty"])))
  farm_ids = Place.all.map(
    place => bisi.send(Server.farms.add(trial_id, farm_named(place.name, officers[Int(place)].1)))
  )
  Running { bisi, officers, trial_id, farm_ids }
}

// A broken rule or a panic isn't a refusal.
fn is_accepted(send: fn() fails calls.CallError) -> Bool {
  send() catch e {
    expect e.kind is :invalid | :forbidden | :not_found
    return false
  }

  true
}

fn Running.report(self, edit model: Model, officer: Officer, place: Place, plot: Plot, crop: Crop) {
  change = Edit.of(
    Finding { outcome: model.crop_on(place, plot).outcome },
    Finding { outcome: crop.outcome },
  )
  call = Server.plots.report(
    @farm_ids[Int(place)],
    Variety { id: plot.id, name: plot.name.name },
    change,
  )
  expect is_accepted(() => { _ = @officers[Int(officer)].0.send(call) })
    == model.report(officer, place, plot, crop)
}

fn Running.replan(self, edit model: Model, plots: [Plot]) {
  if plots.size < 2 { return }  // The plan's type rules that out.
  varieties = plots.map(it => (it.id, it.name.name))
  expect is_accepted(() => set_varieties(@bisi, @trial_id, varieties)) == model.replan(plots)
}

fn Running.take_step(self, edit model: Model, step: Step, new_id: Int) {
  var plots = copy model.plots
  match step {
    :report(officer, place, slot, crop) =>
      @report(edit model, officer, place, plots[slot % plots.size], crop)
    :report_all(place, crop) => for plot in plots {
      officer = model.officers[Int(place)]
      @report(edit model, officer, place, plot, crop)
    }
    :reassign(place, officer) => {
      expect is_accepted(() => assign(@bisi, @farm_ids[Int(place)], @officers[Int(officer)].1))
        == not model.is_closed
      if not model.is_closed { model.officers[Int(place)] = officer }
    }
    :hand_over(giver, taker) => {
      (giver_id, taker_id) = (@officers[Int(giver)].1, @officers[Int(taker)].1)
      expect is_accepted(() => { _ = hand_over(@bisi, giver_id, taker_id) })
        == model.hand_over(giver, taker)
    }
    :rename(slot, name) => {
      plots[slot % plots.size].name = name
      @replan(edit model, plots)
    }
    :swap_names => {
      (first, second) = (plots[0].name, plots[1].name)
      plots[0].name = second
      plots[1].name = first
      @replan(edit model, plots)
    }
    :add_variety(name) => {
      plots.insert(0, Plot { id: new_id, name })
      @replan(edit model, plots)
    }
    :remove_variety(slot) => {
      _ = plots.remove(slot % plots.size)
      @replan(edit model, plots)
    }
    :ask(place, slot) => {
      position = slot % plots.size
      expect is_accepted(() => query_plot(@bisi, @farm_ids[Int(place)], position))
        == model.mark(place, plots[position], :asked)
    }
    :reply(officer, place, slot) => {
      position = slot % plots.size
      call = Server.checks.reply(plot_as_seen(@bisi, @farm_ids[Int(place)], position), "Yes")
      is_theirs = model.officers[Int(place)] == officer
      expect is_accepted(() => @officers[Int(officer)].0.send(call))
        == (is_theirs and model.mark(place, plots[position], :answered))
    }
    :accept(place, slot) => {
      position = slot % plots.size
      expect is_accepted(() => accept_plot(@bisi, @farm_ids[Int(place)], position))
        == model.mark(place, plots[position], :accepted)
    }
    :set_aside_or_restore(place) => {
      (farm_id, was) = (@farm_ids[Int(place)], model.set_aside[Int(place)])
      expect is_accepted(() => if was {
        restore_farm(@bisi, farm_id)
      } else {
        set_farm_aside(@bisi, farm_id)
      }) == not model.is_closed

      if model.is_closed { return }
      model.set_aside[Int(place)] = not was
      model.history_sizes[Int(place)] += 1
    }
    :close_or_reopen => {
      seen = as_seen(@bisi, @trial_id)
      if model.is_closed {
        @bisi.send(Server.trials.reopen(seen))
      } else {
        @bisi.send(Server.trials.close(seen))
      }

      model.is_closed = not model.is_closed
    }
    :crash => {
      kill()
      start([])
    }
  }
}

fn Running.compare_with(self, model: Model) {
  results = @bisi.send(Server.results.of_trial(@trial_id))
  expect results.varieties.map(it => it.name[..]) == model.plots.map(it => it.name.name)
  expect results.farms.size + results.waiting.size + results.set_aside.size == 2
  for place in Place.all {
    crops = model.plots.map(plot => model.crop_on(place, plot))
    charted = results.farms.first_where(it => it.name == place.name)
    is_set_aside = model.set_aside[Int(place)]
    expect results.set_aside.any(it => it.name == place.name) == is_set_aside
    expect (charted is none) == (crops.has(:unknown) or is_set_aside)
    if charted is some(farm) {
      expect farm.harvest.yields.map(kg => some(Int(kg))) == crops.map(it => it.kg_per_hectare)
      expect farm.has_failed == crops.map(it => it is :lost)
    }

    expect @bisi.send(Server.farms.one(@farm_ids[Int(place)])).officer
      == model.officers[Int(place)].name

    book = @bisi.send(Server.plots.field_book(@farm_ids[Int(place)]))
    expect book.plots.map(it => it.finding.outcome) == crops.map(it => it.outcome)
    expect book.history.size == model.history_sizes[Int(place)]
    reports = book.history.filter(it => it.event is :reported(_))
    expect reports.reversed().map(it => (it.reported_as else it.variety, it.event))
      == model.told
        .filter(it => it.place == place)
        .map(
          it => (
            some(Text(it.plot.name.name)),
            Event.reported(Finding { outcome: it.crop.outcome }),
          )
        )
  }
}

fn Running.compare_checks_with(self, model: Model) {
  plots = Place.all.flat_map(place => model.plots.map(plot => (place, plot)))
  farms = @bisi.send(Server.farms.in_trial(@trial_id))
  expect farms.flat_map(farm => farm.statuses.map(status => Text(status?.name else "")))
    == plots.map(((place, plot)) => model.status(place, plot))

  var listed = List<Text>()
  for status in ["answered", "odd", "queried"] {
    for (place, plot) in plots {
      if model.status(place, plot) == status { listed.push("{place.name} {plot.id} {status}") }
    }
  }

  expect @bisi.send(Server.checks.count(@trial_id)) == listed.size
  expect listed == @bisi.send(Server.checks.in_trial(@trial_id)).plots
    .map(it => "{it.farm.name} {it.revision.variety_id} {it.status.name}")

  results = @bisi.send(Server.results.of_trial(@trial_id))
  expect results.to_check.size == plots.count(((place, plot)) => {
    model.is_listed(place, plot) and results.farms.any(it => it.name == place.name)
  })

  for officer in Officer.all {
    waiting = plots.filter(((place, plot)) => {
      model.status(place, plot) == "queried" and model.officers[Int(place)] == officer
    })

    mine = @officers[Int(officer)].0.send(Server.farms.mine())
    expect mine.flat_map(trial => trial.queries.map(it => "{it.farm} {it.variety.id}"))
      == waiting.filter(_ => not model.is_closed).map(((place, plot)) => "{place.name} {plot.id}")
  }
}

fn compare_after_each(steps: [Step]) {
  play(() => {
    running = started()
    var model = Model {}
    for i, step in steps {
      running.take_step(edit model, step, 3 + i)
      running.compare_with(model)
      running.compare_checks_with(model)
    }
  })
}

test "the server agrees with a plain list of reports" (steps: Steps) with scenarios {
  set_time_limit(5m)
  compare_after_each(steps)
}

// Few of those runs get far with one plot's checks, so these keep to Gboko's first plot.
type Move = ask | reply | accept | correct(Crop) | correct_other(Crop) | set_aside_or_restore
type Moves = List<Move> where it.size <= 16

test "one plot's checks agree with that model" (moves: Moves) with scenarios {
  set_time_limit(5m)
  var steps: List<Step> = [:report_all(:gboko, :huge)]
  for move in moves {
    steps.push(match move {
      :ask => :ask(:gboko, 0)
      :reply => :reply(:ada, :gboko, 0)
      :accept => :accept(:gboko, 0)
      :correct(crop) => :report(:ada, :gboko, 0, crop)
      :correct_other(crop) => :report(:ada, :gboko, 1, crop)
      :set_aside_or_restore => :set_aside_or_restore(:gboko)
    })
  }

  compare_after_each(steps)
}
