// The expected figures were worked out separately, from the textbook's formulas.
import calls { Edit }
import random
import test_tabs { BrowserTab, css }
import server/scenarios { kill, start, wait }
import ../share/harvest { Measure, Outcome, harvested, plot_yielding, plots_yielding }
import ./asides
import ./checks
import ./farms { Details }
import ./helpers {
  Team, TrialFarm, farm_named, headline, lettered_trial, one_farm_trial, trial_with, trial_yielding,
}
import ./main { play }
import ./people { invited }
import ./plots { report_plot }
import ./trials { plan_of, set_varieties }

with scenarios, test_tabs

fn farm_at(name: Str, region: Region, yields: Str) -> TrialFarm {
  TrialFarm { details: Details { name, region }, outcomes: plots_yielding(yields) }
}

// Five farms are complete, with averages of 4, 9, 13, 16 and 23 t/ha. Wukari, which is the team's
// `farm_id`, has no report for Local yet, and would upset every figure if it were counted.
fn harvested_trial() -> Team {
  trial_with(
    ["Bounty", "Hardy", "Local"],
    [
      farm_at("Gboko", :benue, "15 12 12"),
      farm_at("Ikom", :cross_river, "32 17 20"),
      farm_at("Zuru", :kebbi, "0 8 4"),
      farm_at("Agbor", :delta, "21 15 12"),
      farm_at("Mokwa", :niger, "8 11 8"),
      farm_at("Wukari", :taraba, "60 0"),
    ],
  )
}

fn open_results(team: Team) -> BrowserTab { team.bisi.open_tab("/trials/{team.trial_id}") }

test "the headline names the leader at each end, and says how far and how surely it leads" {
  play(() => {
    tab = open_results(harvested_trial())
    expect tab.texts(css(".coverage"))
      == ["5 farms are in the chart. 1 is left out until every plot there is reported."]
    expect tab.texts(css(".leaders h2, .leaders .badge, .leaders p")) == [
      "Leads on poorer farms",
      "Too close to call",
      "Hardy",
      "Highest where farms average under 10.9 t/ha: 2 of 5 farms.",
      "At the poorest farm's average of 4.0 t/ha, its line gives 8.3. That's 4.4 ± 4.5 more than Local. With more farms, Local could come out ahead.",
      "Leads on richer farms",
      "Clear lead",
      "Bounty",
      "Highest where farms average over 10.9 t/ha: 3 of 5 farms.",
      "At the richest farm's average of 23.0 t/ha, its line gives 32.2. That's 12.9 ± 7.0 more than Local.",
    ]
  })
}

test "varieties that tie at the poorest farm are both named there" {
  play(() => {
    tab = open_results(
      trial_with(["A", "B"], [farm_at("Zuru", :kebbi, "10 10"), farm_at("Ikom", :edo, "30 20")])
    )
    expect tab.texts(css(".leaders .variety-tag")) == ["A", "B", "A"]
    expect tab.texts(css(".leaders p:not(.figure)")) == [
      "Tied only where farms average 10.0 t/ha: 1 of 2 farms.",
      "At the poorest farm's average of 10.0 t/ha, their lines give 10.0.",
      "Highest where farms average over 10.0 t/ha: 1 of 2 farms.",
      "At the richest farm's average of 25.0 t/ha, its line gives 30.0. That's 10.0 more than B.",
    ]
    expect tab.texts(css(".leader-band li > *")) == ["A", "10.0 to 25.0"]

    expect tab.is_visible("No lines cross, so no variety overtakes another.")
    expect tab.texts(css(".tie")) == ["A and B tie for the lead here."]
    tab.type("Farm's average yield", "101")
    expect tab.count(css(".tie")) == 0
  })
}

test "a variety that's just ahead at the poorest farm is named there, and not as a tie" {
  play(() => {
    team = trial_with(["A", "B"], [farm_at("Ikom", :edo, "30 10"), farm_at("Zuru", :kebbi, "10")])
    report_plot(team.ada, team.farm_id, 1, harvested(100, 100.01))
    tab = open_results(team)
    expect tab.texts(css(".leaders > li:first-child p")) == [
      "B",
      "Highest only where farms average 10.0 t/ha: 1 of 2 farms.",
      "At the poorest farm's average of 10.0 t/ha, its line gives 10.0. That's under 0.1 more than A.",
    ]
    expect tab.texts(css(".ranking .variety-tag")) == ["B", "A"] and tab.count(css(".tie")) == 0
  })
}

test "a farm that's right on a crossing counts for neither leader" {
  play(() => {
    tab = open_results(
      trial_with(
        ["A", "B"],
        [
          farm_at("Zuru", :kebbi, "15 5"), farm_at("Gboko", :benue, "20 20"),
          farm_at("Ikom", :edo, "25 35"),
        ],
      )
    )
    expect tab.texts(css(".leaders p:not(.muted)")) == [
      "A",
      "Highest where farms average under 20.0 t/ha: 1 of 3 farms.",
      "B",
      "Highest where farms average over 20.0 t/ha: 1 of 3 farms.",
    ]
  })
}

test "the table counts a failed plot as zero, and leaves out the incomplete farm" {
  play(() => {
    tab = open_results(harvested_trial())
    expect tab.texts(css("tbody td")).chunks(8).map(row => row.join("|")) == [
      "Hardy|Holds up on poor land|8.3|12.6|17.4|0.48|0.97|0",
      "Local|Trails throughout|3.9|11.2|19.4|0.82|0.97|0",
      "Bounty|Needs good land|below 0|15.2|32.2|1.70|1.00|1",
    ]
  })
}

test "a farm enters the results with its last report, and leaves if one is withdrawn" {
  play(() => {
    team = harvested_trial()
    tab = open_results(team)
    report_plot(team.ada, team.farm_id, 2, :failed(:pests))
    wait(5s)
    expect tab.texts(css(".coverage")) == ["6 farms are in the chart."]
    charted = team.ada.send(Server.results.of_trial(team.trial_id)).farms
    expect charted.last()?.harvest == FarmYields { yields: [60_000, 0, 0], average: 20_000 }

    report_plot(team.ada, team.farm_id, 0, :missing)
    wait(5s)
    expect tab.has_text(css(".coverage"), "5 farms are in the chart. 1 is left out")
  })
}

test "the chart and the farm's page both follow a correction, even after a restart" {
  play(() => {
    Team { bisi, ada, trial_id, farm_id, .. } =
      trial_with(["A", "B"], [farm_at("Zuru", :kebbi, "0 8")])
    for tonnes in [30, 0, 12] {
      kill()
      start([])
      report_plot(ada, farm_id, 0, plot_yielding(Measure(tonnes)))
      charted = copy bisi.send(Server.results.of_trial(trial_id)).farms[0]
      expect charted.harvest.yields == [tonnes * 1_000, 8_000]
        and charted.has_failed == [tonnes == 0, false]
      expect bisi.send(Server.plots.field_book(farm_id)).plots[0].finding.outcome
        == plot_yielding(Measure(tonnes))
    }
  })
}

test "a new trial says what its results are waiting for, and is hidden from other officers" {
  play(() => {
    team = one_farm_trial()
    expect open_results(team).is_visible("No lines yet")
    expect invited("musa").0.send(Server.results.of_trial(team.trial_id)) fails e
      and e.kind is :not_found
  })
}

test "the results say what a renamed variety used to be called" {
  play(() => {
    team = trial_with(
      ["Hardy", "Bounty"],
      [farm_at("Zuru", :kebbi, "15 5"), farm_at("Ikom", :edo, "25 35")],
    )
    tab = open_results(team)
    expect tab.count(css(".renamed")) == 0
    set_varieties(team.bisi, team.trial_id, [(1, "Bounty."), (2, "Hardy.")])
    wait(5s)
    expect tab.texts(css(".leaders .figure")) == ["Bounty.", "Hardy."]
    expect tab.texts(css(".renamed"))
      == ["Renamed since reports began: “Bounty.” was “Hardy”; “Hardy.” was “Bounty”."]
  })
}

type Name = hardy | bounty | local | early | late

// Each step renames the first variety, and may then correct its report.
type Renames = List<(Name, Bool)> where it.size <= 5

test "the results and the download have every name that a variety was reported under" (
  renames: Renames,
) {
  set_time_limit(5m)
  play(() => {
    team = trial_with(["first", "Other"], [farm_at("Zuru", :kebbi, "15 5")])
    var reported_as: List<Text> = ["first"]
    for i, (name, is_corrected) in renames {
      set_varieties(team.bisi, team.trial_id, [(1, name.name), (2, "Other")])
      if not is_corrected { continue }
      report_plot(team.ada, team.farm_id, 0, plot_yielding(Measure(20 + i)))
      reported_as.push(name.name)
    }

    tab = team.ada.open_tab("/trials/{team.trial_id}")
    shown = tab.texts(css(".renamed, .legend")).join(" ")
    tab.click("Farms")
    tab.click("Download CSV")
    rows = tab.downloads()[0].text().lines().map(line => Text(line))
    for name in reported_as {
      expect shown.contains(name) and rows[1].contains(name) and not rows[2].contains(name)
    }
  })
}

// ## How much a lead promises

// Each row has one farm's yields in t/ha, for varieties A, B and so on.
fn results_of(rows: [List<Int>]) -> BrowserTab {
  open_results(lettered_trial(rows.map(row => row.map(tonnes => plot_yielding(Measure(tonnes))))))
}

fn listed_crossings(tab: BrowserTab) -> List<Text> {
  tab.texts(css(".crossings span")).chunks(2).map(row => row.join(" "))
}

test "one rich farm doesn't make a clear lead, in the trial or in its zone" {
  play(() => {
    tab = results_of([[5, 5], [8, 9], [10, 10], [12, 13], [15, 14], [16, 17], [36, 28]])
    for zone in ["", "north_central"] {
      tab.type("Zone", zone)
      expect headline(tab, :poorer) == [
        "Too close to call",
        "B",
        "Highest where farms average under 11.5 t/ha: 3 of 7 farms.",
        "At the poorest farm's average of 5.0 t/ha, its line gives 6.0. That's 2.1 ± 5.4 more than A. With more farms, A could come out ahead.",
      ]
      expect headline(tab, :richer) == [
        "Too close to call",
        "A",
        "Highest where farms average over 11.5 t/ha: 4 of 7 farms.",
        "At the richest farm's average of 32.0 t/ha, its line gives 35.3. That's 6.6 ± 18.4 more than B. With more farms, B could come out ahead.",
      ]
    }
  })
}

test "a lead that the farms agree on stays clear, and has the larger of its two margins" {
  play(() => {
    tab = results_of([[6, 2], [9, 7], [14, 15], [19, 22], [22, 29], [26, 34]])
    expect headline(tab, :poorer) == [
      "Clear lead",
      "A",
      "Highest where farms average under 12.5 t/ha: 2 of 6 farms.",
      "At the poorest farm's average of 4.0 t/ha, its line gives 6.0. That's 4.0 ± 1.2 more than B.",
    ]
    expect headline(tab, :richer) == [
      "Clear lead",
      "B",
      "Highest where farms average over 12.5 t/ha: 4 of 6 farms.",
      "At the richest farm's average of 30.0 t/ha, its line gives 34.1. That's 8.3 ± 1.6 more than A.",
    ]
    expect listed_crossings(tab) == ["B overtakes A at 12.5"]
    expect tab.screen().contains("margin, which allows for how far single farms sway the lead.")
  })
}

test "there's no margin if the lines' slopes rest on one farm" {
  play(() => {
    tab = results_of([[10, 10], [11, 9], [9, 11], [10, 10], [11, 9], [25, 15]])
    expect headline(tab, :poorer) == [
      "Too few farms to be sure",
      "A",
      "Highest from the poorest farm to the richest.",
      "At the poorest farm's average of 10.0 t/ha, its line gives 10.2. That's 0.4 more than B.",
    ]
    expect headline(tab, :richer) == [
      "Too few farms to be sure",
      "A",
      "Highest from the poorest farm to the richest.",
      "At the richest farm's average of 20.0 t/ha, its line gives 25.0. That's 10.0 more than B.",
    ]
  })
}

test "a headline gives no gap to a line that's below zero, but the lead is still clear" {
  play(() => {
    tab = results_of([[4, 0], [6, 0], [8, 2], [10, 6], [12, 10], [14, 14], [16, 18], [18, 22]])
    for zone in ["", "north_central"] {
      tab.type("Zone", zone)
      expect headline(tab, :poorer) == [
        "Clear lead",
        "A",
        "Highest where farms average under 13.8 t/ha: 5 of 8 farms.",
        "At the poorest farm's average of 2.0 t/ha, its line gives 5.1. No other line is above zero there.",
      ]
      expect headline(tab, :richer) == [
        "Clear lead",
        "B",
        "Highest where farms average over 13.8 t/ha: 3 of 8 farms.",
        "At the richest farm's average of 20.0 t/ha, its line gives 21.7. That's 3.3 ± 2.0 more than A.",
      ]
    }
  })
}

test "a rival whose line is below zero could still come out ahead" {
  play(() => {
    tab = results_of([[0, 0], [10, 0], [14, 6], [18, 12], [22, 18], [26, 24]])
    expect headline(tab, :poorer) == [
      "Too close to call",
      "A",
      "Highest from the poorest farm to the richest.",
      "At the poorest farm's average of 0.0 t/ha, its line gives 2.9. No other line is above zero there. With more farms, B could come out ahead.",
    ]
    expect tab.is_visible("No lines cross, so no variety overtakes another.")
  })
}

test "a headline gives no gap to a line that's right at zero" {
  play(() => {
    tab = results_of([[6, 0], [8, 0], [10, 0], [12, 0], [14, 0]])
    expect headline(tab, :poorer) == [
      "Clear lead",
      "A",
      "Highest from the poorest farm to the richest.",
      "At the poorest farm's average of 3.0 t/ha, its line gives 6.0. No other line is above zero there.",
    ]
    expect headline(tab, :richer) == [
      "Clear lead",
      "A",
      "Highest from the poorest farm to the richest.",
      "At the richest farm's average of 7.0 t/ha, its line gives 14.0. No other line is above zero there.",
    ]
  })
}

test "lines that meet below zero aren't listed as crossing" {
  play(() => {
    tab = results_of([[3, 0, 0], [6, 0, 0], [9, 2, 5], [12, 6, 9], [15, 8, 14], [18, 13, 21]])
    for zone in ["", "north_central"] {
      tab.type("Zone", zone)
      expect listed_crossings(tab) == ["C overtakes A at 13.2"] and tab.count(css(".crossing")) == 1
      expect not tab.screen().contains("No lines cross")
      expect headline(tab, :poorer) == [
        "Clear lead",
        "A",
        "Highest where farms average under 13.2 t/ha: 5 of 6 farms.",
        "At the poorest farm's average of 1.0 t/ha, its line gives 4.5. No other line is above zero there.",
      ]
    }
  })
}

// B and C meet at a farm average of 11.6 t/ha, where both give −0.4.
test "if lines cross only below zero, the list says so" {
  play(() => {
    tab = results_of([[33, 0, 0], [39, 0, 0], [42, 2, 4], [45, 6, 9]])
    expect listed_crossings(tab).is_empty() and tab.count(css(".crossing")) == 0
    expect tab.is_visible("No lines cross above zero.")
    expect not tab.is_visible("No lines cross, so no variety overtakes another.")
  })
}

// C always gives twice what B does, so their lines meet each other, and D's, right at zero.
test "lines that meet at zero are listed as crossing, and have rings" {
  play(() => {
    tab = results_of([[20, 0, 0, 0], [25, 0, 0, 0], [31, 2, 4, 0], [37, 7, 14, 0]])
    expect listed_crossings(tab).map(line => Text(line.cut_text(" at").0)).sorted()
      == ["B overtakes D", "C overtakes B", "C overtakes D"]
    expect tab.count(css(".crossing")) == 3
  })
}

test "whatever fails, the list has just the crossings that have rings, and no gap is too large" (
  seed: u32,
) {
  set_time_limit(5m)
  play(() => {
    // Each variety fails on land that's too poor for it.
    var rng = random.new(seed)
    needs = List.filled_by(2 + rng.below(5), _ => (rng.below(8), 1 + rng.below(4)))
    rows = [0, 3, 6, 9, 12].map(land => {
      needs.map(((least, gain)) => max(0, (land - least) * gain + rng.below(3)))
    })

    tab = results_of(rows)
    listed = listed_crossings(tab)
    expect tab.count(css(".crossing")) == listed.size
    for line in listed {
      tip = line.replace(" at ", " at a farm average of ")
      expect percent_of(tab, ".crossing[data-tip='{tip} t/ha.']", "cy") <= 100.0
    }

    for figures in tab.texts(css(".leaders .muted")) {
      gap = figure_after(figures, "That's ") else continue
      expect figure_after(figures.replace("lines give", "line gives"), "gives ") is some(own)
        and gap <= own
    }
  })
}

fn figure_after(text: Str, words: Str) -> F64? {
  figure = (try text.cut_text(words).1).cut(' ').0
  (figure.strip_suffix(".") else figure).to_float()
}

// ## Leads that the harvests don't bear out

// On 20 farms, A gives 6, 8, 10 and so on to 44 t/ha. `b_for` gives B's yield from A's.
fn plots_beside_a(b_for: fn(Measure) -> Measure) -> List<List<Outcome>> {
  yields_of_a = List.filled_by(20, i => Measure(6 + 2 * i))
  yields_of_a.map(a => [plot_yielding(a), plot_yielding(b_for(a))])
}

fn results_beside_a(b_for: fn(Measure) -> Measure) -> BrowserTab {
  open_results(lettered_trial(plots_beside_a(b_for)))
}

test "a variety that yields less on every farm has no clear lead" {
  set_time_limit(2m)
  play(() => {
    tab = results_beside_a(a => min(a - 0.5, 20.0))
    for zone in ["", "north_central"] {
      tab.type("Zone", zone)
      expect headline(tab, :poorer) == [
        "Harvests disagree",
        "B",
        "Highest where farms average under 12.2 t/ha: 4 of 20 farms.",
        "At the poorest farm's average of 5.8 t/ha, its line gives 8.7. That's 5.9 ± 5.7 more than A.",
        "On those farms A averaged 9.0 t/ha, and B 8.5.",
      ]
      expect headline(tab, :richer) == [
        "Clear lead",
        "A",
        "Highest where farms average over 12.2 t/ha: 16 of 20 farms.",
        "At the richest farm's average of 32.0 t/ha, its line gives 41.0. That's 18.0 ± 3.9 more than B.",
      ]
    }

    expect tab.texts(css(".leaders .badge.warning")) == ["Harvests disagree"]
    expect listed_crossings(tab) == ["A overtakes B at 12.2"]
    expect tab.screen().contains("“Harvests disagree” means")
  })
}

test "a lead isn't clear if a rival gave just as much on its farms, and is if it gave less" {
  set_time_limit(2m)
  play(() => {
    extra: Measure = each(0.0, 0.5)
    poorer = headline(results_beside_a(a => min(a + extra, 20.0)), :poorer)
    if extra == 0.0 {
      expect poorer[..2] == ["Harvests disagree", "B"]
      expect poorer[4..] == ["On those farms A averaged 9.0 t/ha, and B 9.0."]
    } else {
      expect poorer[..2] == ["Clear lead", "B"] and poorer.size == 4
      expect poorer[3].ends_with("That's 7.2 ± 6.0 more than A.")
    }
  })
}

test "harvests can disagree with the lead on richer farms too" {
  set_time_limit(2m)
  play(() => {
    tab = results_beside_a(a => max(a + 0.5, 30.0))
    (poorer, richer) = (headline(tab, :poorer), headline(tab, :richer))
    expect richer[..2] == ["Harvests disagree", "A"] and richer[2].ends_with(": 4 of 20 farms.")
    expect richer[4..] == ["On those farms B averaged 41.5 t/ha, and A 41.0."]
    expect poorer[..2] == ["Clear lead", "B"] and poorer.size == 4
  })
}

test "one farm in another zone can make a lead clear, until it's set aside" {
  set_time_limit(2m)
  play(() => {
    team = lettered_trial(plots_beside_a(a => min(a - 0.5, 20.0)) + [plots_yielding("4 12")])
    farms.move_farm(team.bisi, team.farm_id, :oyo)
    tab = open_results(team)
    poorer = headline(tab, :poorer)
    expect poorer[..2] == ["Clear lead", "B"] and poorer.size == 4
    expect poorer[2].ends_with(": 5 of 21 farms.")
    expect poorer[3].ends_with("That's 6.6 ± 5.3 more than A.")

    tab.type("Zone", "north_central")
    in_zone = headline(tab, :poorer)
    expect in_zone[..2] == ["Harvests disagree", "B"] and in_zone[2].ends_with(": 4 of 20 farms.")
    expect in_zone[4..] == ["On those farms A averaged 9.0 t/ha, and B 8.5."]

    tab.type("Zone", "")
    asides.set_farm_aside(team.bisi, team.farm_id)
    wait(5s)
    expect headline(tab, :poorer) == in_zone and not tab.screen().contains("With no farm set aside")
  })
}

// ## The chart

fn percent_of(tab: BrowserTab, selector: Str, attribute: Str, text: Str = "") -> F64 {
  written = tab.attribute(css(selector, text: text), attribute) else panic("no {attribute}")
  written.strip_suffix("%")?.to_float() else panic("not a percentage")
}

// Reads a point off the chart as a person would, by the ticks for 10 and 20 t/ha on each axis.
fn read_point(tab: BrowserTab, selector: Str, x: Str, y: Str) -> Text {
  readings = [(".x-tick", "x", x), (".y-tick", "y", y)].map(((ticks, direction, attribute)) => {
    (ten, twenty) =
      (percent_of(tab, ticks, direction, "10"), percent_of(tab, ticks, direction, "20"))
    tonnes = 10.0 + 10.0 * (percent_of(tab, selector, attribute) - ten) / (twenty - ten)
    tonnes.abs().to_fixed(1)
  })

  readings.join(", ")
}

fn read_line(tab: BrowserTab, position: Int) -> Text {
  selector = ".series-{position} .fitted"
  "{read_point(tab, selector, "x1", "y1")} to {read_point(tab, selector, "x2", "y2")}"
}

test "the chart has each plot, line and crossing where it belongs" {
  play(() => {
    tab = open_results(harvested_trial())
    expect tab.count(css(".dot")) == 15 and tab.count(css(".dot .failed")) == 1
    expect read_point(tab, `.dot:has([data-tip^="Bounty failed at Zuru"])`, "x", "y") == "4.0, 0.0"
    expect read_point(tab, `.dot:has([data-tip^="Hardy gave 15.0 t/ha at Agbor"])`, "x", "y")
      == "16.0, 15.0"

    expect read_line(tab, 0) == "4.1, 0.0 to 23.0, 32.2"  // Bounty's starts where it leaves zero.
    expect read_line(tab, 1) == "4.0, 8.3 to 23.0, 17.4"
    expect read_line(tab, 2) == "4.0, 3.9 to 23.0, 19.4"

    expect tab.count(css(".crossing")) == 3
    expect read_point(tab, `[data-tip^="Bounty overtakes Hardy"]`, "cx", "cy") == "10.9, 11.6"
    expect tab.texts(css(".leader-band li > *"))
      == ["Hardy", "4.0 to 10.9", "Bounty", "10.9 to 23.0"]
  })
}

// Each row is a farm of eight varieties, whose lines all cross.
fn eight_varieties_on(farm_count: Int) -> List<List<Int>> {
  List.filled_by(farm_count, land => List.filled_by(8, i => 20 - 2 * i + land * (4 + i) / 8))
}

test "nothing is drawn over a line, and a crowd of marks is drawn smaller" {
  set_time_limit(5m)
  farm_count = each(25, 26)
  play(() => {
    tab = results_of(eight_varieties_on(farm_count))
    expect tab.count(css(".fitted")) == 8 and tab.count(css(".dot")) == 8 * farm_count
    expect tab.count(css(".crossing")) > 0
    for later in [".fitted ~", ":has(.fitted) ~"] {
      expect tab.count(css(".canvas {later} :is(.dot, .crossing, :has(.dot, .crossing))")) == 0
    }

    is_crowded = farm_count > 25
    expect tab.count(css(".crowded .marks")) == if is_crowded { 1 } else { 0 }
    width = tab.bounding_boxes(css(".series-0 .dot path"))[0].width
    expect if is_crowded { width < 6.0 } else { width > 7.0 }
  })
}

test "an officer can read every mark's figures without a mouse, for the chosen zone too" {
  play(() => {
    team = harvested_trial()
    (musa, musa_id) = invited("musa")
    _ = team.bisi.send(Server.farms.add(team.trial_id, farm_named("Uromi", musa_id)))
    tab = musa.open_tab("/trials/{team.trial_id}")
    tab.press_in("The chart's figures", "enter")
    expect tab.texts(css(".figures td")).chunks(6).map(row => row.join("|")) == [
      "Zuru|Kebbi|4.0|Failed|8.0|4.0",
      "Mokwa|Niger|9.0|8.0|11.0|8.0",
      "Gboko|Benue|13.0|15.0|12.0|12.0",
      "Agbor|Delta|16.0|21.0|15.0|12.0",
      "Ikom|Cross River|23.0|32.0|17.0|20.0",
    ]
    expect tab.texts(css(".figures th")) == ["Farm", "State", "Average", "Bounty", "Hardy", "Local"]

    tab.type("Zone", "south_south")
    expect tab.texts(css(".figures td")).chunks(6).map(row => row[0]) == ["Agbor", "Ikom"]
  })
}

test "picking out a variety fades the others, and leaves only its own crossings" {
  play(() => {
    tab = open_results(harvested_trial())
    tab.click(css(".legend button", text: "Local"))
    expect tab.count(css(".faded")) == 2 and tab.count(css(".series-2.faded")) == 0
    expect tab.count(css(".faded-line")) == 2 and tab.count(css(".series-2.faded-line")) == 0
    expect tab.count(css(".crossing")) == 2
    tab.click(css(".legend button", text: "Local"))
    expect tab.count(css(".faded, .faded-line")) == 0
  })
}

test "one complete farm has its marks, but no lines" {
  play(() => {
    team = one_farm_trial()
    for position in 0..2 {
      report_plot(team.ada, team.farm_id, position, :failed(:drought))
    }

    tab = open_results(team)
    expect tab.count(css(".dot")) == 2 and tab.count(css(".fitted")) == 0
    expect tab.texts(css(".coverage")) == ["1 farm is in the chart."]
  })
}

test "the slider ranks the varieties on any farm, and the crossings are listed in order" {
  play(() => {
    tab = open_results(harvested_trial())
    expect tab.texts(css(".ranking-title, .ranking span"))
      == ["On a farm averaging 4.0 t/ha", "Hardy", "8.3", "Local", "3.9", "Bounty", "below 0"]

    // That's the mean of the farms, where each line has its own mean.
    tab.type("Farm's average yield", "130")
    expect tab.texts(css(".ranking-title, .ranking span"))
      == ["On a farm averaging 13.0 t/ha", "Bounty", "15.2", "Hardy", "12.6", "Local", "11.2"]
    expect listed_crossings(tab) == [
      "Bounty overtakes Local at 8.5",
      "Bounty overtakes Hardy at 10.9",
      "Local overtakes Hardy at 17.2",
    ]
  })
}

test "choosing a zone fits the lines to its farms alone" {
  play(() => {
    tab = open_results(harvested_trial())
    tab.type("Zone", "south_south")  // Agbor and Ikom
    expect tab.texts(css(".coverage")) == ["2 farms are in the chart."]
    expect tab.texts(css(".leaders .figure")) == ["Bounty", "Bounty"]
    expect tab.has_text(css(".leaders"), "Highest from the poorest farm to the richest.")
    expect tab.texts(css(".leaders .badge"))
      == ["Too few farms to be sure", "Too few farms to be sure"]
    expect tab.texts(css(".ranking-title, .ranking span"))
      == ["On a farm averaging 16.0 t/ha", "Bounty", "21.0", "Hardy", "15.0", "Local", "12.0"]

    tab.type("Zone", "north_east")  // Wukari
    expect tab.is_visible("No lines yet") and tab.has_text(css(".coverage"), "1 is left out")
  })
}

test "each zone counts its own failed plots, and a tiny harvest isn't one" {
  play(() => {
    team = trial_with(
      ["A", "B"],
      [
        farm_at("Gboko", :benue, "0 8"),
        farm_at("Mokwa", :niger, "0 20"),
        farm_at("Ikom", :cross_river, "30 0"),
        farm_at("Agbor", :delta, "12 0"),
      ],
    )

    // Agbor's B now comes to 0 kg/ha, to the nearest.
    report_plot(team.ada, team.farm_id, 1, harvested(10_000, 0.01))
    tab = open_results(team)
    for (zone, failures) in [
      ("north_central", "A 2, B 0"), ("south_south", "A 0, B 1"), ("", "A 2, B 1"),
    ] {
      tab.type("Zone", zone)
      expect tab.texts(css("tbody td"))
          .chunks(8)
          .map(row => "{row[0]} {row[7]}")
          .sorted()
          .join(", ")
        == failures
    }
  })
}

test "an open chart follows a variety being added and taken out again" {
  play(() => {
    team = harvested_trial()
    tab = open_results(team)
    (three, four) =
      (plan_of(["Bounty", "Hardy", "Local"]), plan_of(["Bounty", "Hardy", "Local", "New"]))
    _ = team.bisi.send(Server.trials.change_plan(team.trial_id, Edit.of(three, four)))
    wait(5s)
    expect tab.is_visible("No lines yet") and tab.has_text(css(".coverage"), "6 are left out")
    _ = team.bisi.send(Server.trials.change_plan(team.trial_id, Edit.of(four, three)))
    wait(5s)
    expect tab.texts(css(".leaders .figure")) == ["Hardy", "Bounty"]
  })
}

test "nothing that a breeder or an officer presses breaks the page" {
  set_time_limit(5m)
  play(() => {
    team = harvested_trial()
    open_results(team).run_random_steps(60)
    team.ada.open_tab("/farms/{team.farm_id}").run_random_steps(60)
  })
}

test "nothing that's pressed while checking breaks the page" {
  set_time_limit(5m)
  play(() => {
    team = trial_yielding(["10 12 40", "70 0 -"])
    checks.query_plot(team.bisi, team.farm_id, 0)
    team.ada.open_tab("/farms/{team.farm_id}").run_random_steps(40)
    team.bisi.open_tab(each("/trials/{team.trial_id}/checks", "/farms/{team.farm_id}"))
      .run_random_steps(40)
  })
}

test "the screens fit a phone" {
  set_time_limit(5m)
  play(() => {
    team = harvested_trial()
    tab = team.ada.open_tab("/")
    tab.resize(360, 740)
    expect not tab.overflows_horizontally(css("html"))
    tab.click("Wukari")
    tab.click("Report Local")
    expect not tab.overflows_horizontally(css("html"))
    tab.visit("/trials/{team.trial_id}")
    expect tab.is_visible("From poor land to good") and not tab.overflows_horizontally(css("html"))
    tab.click("The chart's figures")
    expect not tab.overflows_horizontally(css("html"))
  })
}

// Reads a style such as "width: 25%".
fn style_percent(tab: BrowserTab, selector: Str, property: Str) -> F64 {
  style = tab.attribute(css(selector), "style") else panic("no style")
  rest = style.cut_text("{property}:").1 else panic("no {property}")
  rest.cut('%').0.trim().to_float() else panic("not a percentage")
}

test "the labels, the leaders' strip, the marker and the bars line up with their figures" {
  play(() => {
    tab = open_results(harvested_trial())
    tab.type("Farm's average yield", "200")
    expect percent_of(tab, ".marker", "x1") == percent_of(tab, ".x-tick", "x", "20")

    line_end = percent_of(tab, ".series-0 .fitted", "y2")
    expect (style_percent(tab, ".line-label.series-0", "top") - line_end).abs() < 0.01
    crossing = percent_of(tab, `[data-tip^="Bounty overtakes Hardy"]`, "cx")
    expect (style_percent(tab, ".leader-band .series-0", "left") - crossing).abs() < 0.01

    // The lines give 27.1, 16.0 and 16.9 t/ha there, and the highest of all is 32.2.
    expect [0, 1, 2].map(i => style_percent(tab, ".ranking .series-{i} .bar", "width"))
      == [84.0, 49.0, 52.0]
  })
}

// Expects a stretch's figures to be wholly in their box, or wholly hidden below it.
fn are_figures_shown(tab: BrowserTab, position: Int) -> Bool {
  box = tab.bounding_box(css(".leader-band .series-{position} small"))
  figures = tab.bounding_box(css(".leader-band .series-{position} span"))
  if figures.y > box.y + box.height - 0.1 { return false }
  expect figures.width <= box.width and figures.y + figures.height < box.y + box.height + 0.1
  true
}

test "the leaders' strip shows a stretch's figures whole or not at all, at any width" {
  set_time_limit(5m)
  play(() => {
    tab = results_of([[6, 5, 1], [29, 32, 34], [50, 60, 70]])
    expect tab.texts(css(".leader-band strong")) == ["A", "B", "C"]
    for width in 320..1_300 by 70 {
      tab.resize(width, 800)
      expect not tab.overflows_horizontally(css(".leader-band small"))
      shown = [0, 1, 2].map(i => are_figures_shown(tab, i))
      expect shown[2]
      if width == 320 { expect not shown[0] }
      if width > 1_200 { expect shown[1] }
    }
  })
}
