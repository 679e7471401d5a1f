// Finlay and Wilkinson's analysis, which fits each variety's yield to the average of its farm.
import ../../../share/harvest { FarmYields }
import ./lines { Crossing, Height, Line, Span, Stretch }
import ./regression { Point, Regression }

// Farms that are closer than this, in kg/ha, look the same on the screen, and so give no slope.
const min_span = 100

// How a variety's line compares with the farm's average, at the two ends.
pub table Verdict | label: Str {
  holds_up        | "Holds up on poor land"
  needs_good_land | "Needs good land"
  does_well       | "Does well throughout"
  average         | "Matches the average"
  trails          | "Trails throughout"
}

// What each verdict says of a line. It's level with the average if it's within 50 kg/ha of it.
spec fn Verdict.describes(self, line: Line, span: Span) -> Bool {
  (on_poorest, on_richest) = (line.at_poorest - span.poorest, line.at_richest - span.richest)
  (least, most) = (min(on_poorest, on_richest), max(on_poorest, on_richest))
  match self {
    :holds_up => on_poorest >= 50 and on_richest <= -50
    :needs_good_land => on_poorest <= -50 and on_richest >= 50
    :does_well => least > -50 and most >= 50
    :average => least > -50 and most < 50
    :trails => least <= -50 and most < 50
  }
}

pub data Fit { line: Line, slope: F64, r_squared: F64?, verdict: Verdict }

pub type Certainty = clear | disputed(Dispute) | close | few_farms

pub table Certainty.label(self) -> Str {
  :clear       => "Clear lead"
  :disputed(_) => "Harvests disagree"
  :close       => "Too close to call"
  :few_farms   => "Too few farms to be sure"
}

// A rival that gave as much as the leader on the lead's own farms, and their means there. Those are
// rounded down, so that showing one in t/ha doesn't round it up twice.
pub data Dispute { rival: Size, rival_mean: Int, leader_mean: Int }

// Who leads at one end of the span. `gaps` has every other variety, starting with the nearest.
pub data Lead { stretch: Stretch, height: Int, gaps: List<Gap>, certainty: Certainty }

// How far a rival's line is below the leader's, with the 95% margin of that.
pub data Gap { rival: Size, size: Int, margin: Int? }

fn Gap.is_within_margin(self) -> Bool { @margin is some(margin) and @size <= margin }

// Whether there are rivals, and none of their lines is above zero.
pub fn Lead.has_no_rival_above_zero(self) -> Bool {
  @gaps.first() is some(nearest_gap) and nearest_gap.size >= @height
}

// The gap that a headline gives. There's none if all the varieties tie, or no rival is above zero.
pub fn Lead.runner_up(self) -> Gap? {
  // It's never larger than the leader's own figure.
  claim if result is some(gap) { gap.size <= @height }

  if @has_no_rival_above_zero() { none } else { @gaps.first() }
}

// The rivals whose gap is no more than its margin.
pub fn Lead.within_reach(self) -> List<Size> {
  @gaps.filter(gap => gap.is_within_margin()).map(gap => gap.rival)
}

// No rival is overlooked, and the lead is clear exactly when it has five farms of which it can
// spare any, isn't shared, has a margin against each rival that it's beyond, and gave more than
// each on its own farms. If only that last fails, it's disputed.
spec fn Lead.is_judged_fairly(self, farms: [FarmYields], variety_count: Int) -> Bool {
  has_every_rival = every variety in 0..variety_count {
    @stretch.leaders.has(variety) != any gap in @gaps { gap.rival == variety }
  }

  is_alone = @stretch.leaders.size == 1
    and every gap in @gaps { gap.margin is some(margin) and gap.size > margin }
  has_enough_farms = farms.size >= 5
    and can_spare_any(farms)
    and every gap in @gaps { gap.margin is not none }
  gave_most = every leader in @stretch.leaders {
    every other in 0..variety_count {
      other == leader or total_in(farms, @stretch, other) < total_in(farms, @stretch, leader)
    }
  }

  has_every_rival and match @certainty {
    :few_farms => not has_enough_farms
    :clear => has_enough_farms and is_alone and gave_most
    :disputed(_) => has_enough_farms and is_alone and not gave_most
    :close => has_enough_farms and not is_alone
  }
}

// All that a variety gave on the farms whose averages are in a stretch.
spec fn total_in(farms: [FarmYields], stretch: Stretch, variety: Int) -> Int {
  covered = farms.filter(farm => stretch.from <= farm.average <= stretch.to)
  covered.sum(farm => Int(farm.yields.get(variety) else 0))
}

// Whichever farm is left out, two of the rest have averages that differ by 0.1 t/ha.
spec fn can_spare_any(farms: [FarmYields]) -> Bool {
  every left_out in 0..farms.size {
    any a in 0..farms.size {
      any b in 0..farms.size {
        a != left_out and b != left_out and farms[a].average - farms[b].average >= 100
      }
    }
  }
}

// `fits` is in the order of the varieties, and every other number for a variety is its position.
pub data Analysis {
  span: Span,
  fits: List<Fit>,
  crossings: List<Crossing>,
  stretches: List<Stretch>,
  on_poorer: Lead,
  on_richer: Lead,
}

pub fn Analysis.lines(self) -> List<Line> { @fits.map(fit => fit.line) }

// Returns none until there are two farms with different averages.
pub fn analyze(farms: [FarmYields]) -> Analysis? {
  claim result?.span == span_of(farms)
  claim if result is some(found) {
    found.crossings == lines.crossings(found.lines(), found.span)
      and found.stretches == lines.stretches(found.lines(), found.span)
      and found.stretches.first() == found.on_poorer.stretch
      and found.stretches.last() == found.on_richer.stretch
  }

  // Each headline names all of the highest lines and no other, from its end of the span for as far
  // as it says. So does the strip under the chart.
  claim if result is some(found) {
    found.on_poorer.stretch.from == found.span.poorest
      and found.on_poorer.stretch.is_true_of(found.lines(), found.span)
      and found.on_richer.stretch.to == found.span.richest
      and found.on_richer.stretch.is_true_of(found.lines(), found.span)
      and every stretch in found.stretches { stretch.is_true_of(found.lines(), found.span) }
  }

  claim if result is some(found) {
    found.fits.size == farms[0].yields.size
      and every fit in found.fits { fit.verdict.describes(fit.line, found.span) }
  }

  claim if result is some(found) {
    found.on_poorer.is_judged_fairly(farms, found.fits.size)
      and found.on_richer.is_judged_fairly(farms, found.fits.size)
  }

  // A variety never has a clear lead on farms where another gave as much.
  claim if result is some(found) {
    every lead in [found.on_poorer, found.on_richer] {
      every leader in lead.stretch.leaders {
        every other in 0..found.fits.size {
          if lead.certainty is :clear and other != leader {
            total_in(farms, lead.stretch, leader) > total_in(farms, lead.stretch, other)
          }
        }
      }
    }
  }

  // If the lines' slopes rest on one farm, neither headline has a margin or judges its lead.
  claim if result is some(found) and not can_spare_any(farms) {
    every lead in [found.on_poorer, found.on_richer] {
      lead.certainty is :few_farms and every gap in lead.gaps { gap.margin is none }
    }
  }

  // Each headline's figures are read at its own end.
  claim if result is some(found) {
    (fitted, span) = (found.lines(), found.span)
    found.on_poorer == lead_at(farms, fitted, span, span.poorest, found.on_poorer.stretch)
      and found.on_richer == lead_at(farms, fitted, span, span.richest, found.on_richer.stretch)
  }

  span = try span_of(farms)
  fits = List.filled_by(farms[0].yields.size, variety => fit_variety(farms, span, variety))
  fitted = fits.map(fit => fit.line)
  stretches = lines.stretches(fitted, span)
  Analysis {
    span,
    crossings: lines.crossings(fitted, span),
    on_poorer: lead_at(farms, fitted, span, span.poorest, stretches[0]),
    on_richer: lead_at(farms, fitted, span, span.richest, stretches[stretches.size - 1]),
    fits,
    stretches,
  }
}

fn span_of(farms: [FarmYields]) -> Span? {
  // The lines reach every farm, and go no further.
  claim if result is some(span) {
    farms.all(farm => span.poorest <= farm.average <= span.richest)
      and farms.any(farm => farm.average == span.poorest)
      and farms.any(farm => farm.average == span.richest)
  }

  claim if result is none {
    every a in farms {
      every b in farms { a.average - b.average < 100 }
    }
  }

  averages = farms.map(farm => farm.average)
  (poorest, richest) = (try averages.min(), try averages.max())
  if richest - poorest < min_span { none } else { Span { poorest, richest } }
}

// Whether leaving out some farm would leave no slope to fit.
fn rests_on_one_farm(farms: [FarmYields]) -> Bool {
  claim result == not can_spare_any(farms)

  span = span_of(farms) else return not farms.is_empty()
  not (has_two(farms, farm => farm.average >= span.poorest + min_span)
    and has_two(farms, farm => farm.average <= span.richest - min_span))
}

fn has_two(farms: [FarmYields], is_wanted: fn(FarmYields) -> Bool) -> Bool {
  farms.find_where(is_wanted) != farms.find_last_where(is_wanted)
}

fn against_average(farms: [FarmYields], value: fn(FarmYields) -> Int) -> Regression {
  regression.fit(farms.map(farm => Point { x: F64(farm.average), y: F64(value(farm)) }))
}

fn nearest(kg: F64) -> Height { Height(kg.round().to_int() else panic("a fit is finite")) }

fn fit_variety(farms: [FarmYields], span: Span, variety: Size) -> Fit {
  fitted = against_average(farms, farm => farm.yields[variety])
  line = Line {
    at_poorest: nearest(fitted.at(F64(span.poorest))),
    at_richest: nearest(fitted.at(F64(span.richest))),
  }

  Fit { line, slope: fitted.slope, r_squared: fitted.r_squared(), verdict: verdict(line, span) }
}

type Side = below | level | above

// A difference that would be shown as 0.0 t/ha counts as level.
fn side(height: Height, average: Int) -> Side {
  if height - average >= 50 { :above } else if average - height >= 50 { :below } else { :level }
}

// A flat line isn't enough to hold up, since a variety that fails everywhere has one.
fn verdict(line: Line, span: Span) -> Verdict {
  claim every given: Verdict { (result == given) == given.describes(line, span) }

  // Nothing is recommended for poor land if it yields less than the average there, and nothing that
  // beats the average there is said to need good land.
  claim if result is :holds_up { line.at_poorest > span.poorest }
  claim if result is :needs_good_land {
    line.at_poorest < span.poorest and line.at_richest > span.richest
  }

  verdict_for(side(line.at_poorest, span.poorest), side(line.at_richest, span.richest))
}

// A verdict looks only at the two ends, but what it says of the farms between them is true too.
pub proof fn verdict_is_true_throughout(line: Line, span: Span, average: Int) {
  require span.poorest <= average <= span.richest

  spec width = span.richest - span.poorest
  spec height = line.exact_height(span, average)
  claim if verdict(line, span) is :does_well | :average { height > (average - 50) * width }
  claim if verdict(line, span) is :trails | :average { height < (average + 50) * width }
}

table verdict_for(on_poorest: Side, on_richest: Side) -> Verdict {
  :above | :below => :holds_up
  :below | :above => :needs_good_land
  :level | :level => :average
  :below | _      => :trails
  _      | :below => :trails
  _      | _      => :does_well
}

// The 95% margin of the gap between two varieties' lines. The plots grew side by side, so it's the
// scatter of their differences that matters. Where both failed, the difference is bound to be zero,
// and so says nothing of that scatter.
fn margin_between(farms: [FarmYields], leader: Size, rival: Size, average: Int) -> Int? {
  claim (result is none)
    == (farms.count(farm => farm.yields[leader] > 0 or farm.yields[rival] > 0) < 5
      or not can_spare_any(farms))

  differences = against_average(farms, farm => farm.yields[leader] - farm.yields[rival])
  measured = farms.count(farm => farm.yields[leader] > 0 or farm.yields[rival] > 0)
  if rests_on_one_farm(farms) { return none }
  differences.margin_at(F64(average), measured).map(whole_margin)
}

// Only a margin of nothing is rounded to zero. Two lines that all but meet can round to 1 kg/ha
// apart, which would be beyond it.
fn whole_margin(kg: F64) -> Int {
  if 0.0 < kg < 1.0 { 1 } else { kg.round().to_int() else panic("a margin is finite") }
}

fn lead_at(
  farms: [FarmYields],
  fitted: [Line],
  span: Span,
  average: Int,
  stretch: Stretch,
) -> Lead {
  claim result.stretch == stretch and result.is_judged_fairly(farms, fitted.size)
  claim result.height == fitted[stretch.leaders[0]].height(span, average)
  claim every gap in result.gaps {
    gap.size == result.height - fitted[gap.rival].height(span, average)
      and gap.margin == margin_between(farms, stretch.leaders[0], gap.rival, average)
  }

  // Nobody is told that a lead is clear unless five farms had some roots to compare with each
  // rival.
  claim if result.certainty is :clear {
    every gap in result.gaps {
      farms.count(farm => farm.yields[stretch.leaders[0]] > 0 or farm.yields[gap.rival] > 0) >= 5
    }
  }

  claim if result.certainty is :disputed(dispute) {
    dispute_of(farms, stretch, fitted.size) == dispute
  }

  claim every i in 1..result.gaps.size { result.gaps[i - 1].size <= result.gaps[i].size }

  // It gives a gap if any rival's line is above zero, and otherwise says that none is.
  spec is_any_above_zero = any gap in result.gaps { fitted[gap.rival].height(span, average) > 0 }
  claim (result.runner_up() is not none) == is_any_above_zero
  claim result.has_no_rival_above_zero() == (not is_any_above_zero and not result.gaps.is_empty())

  leader = stretch.leaders[0]
  height = fitted[leader].height(span, average)
  var gaps = List<Gap>()
  for rival, line in fitted {
    invariant every variety in 0..rival {
      stretch.leaders.has(variety) != any gap in gaps { gap.rival == variety }
    }

    invariant every gap in gaps { gap.rival < rival }

    if stretch.leaders.has(rival) { continue }
    margin = margin_between(farms, leader, rival, average)
    gaps.push(Gap { rival, size: height - line.height(span, average), margin })
  }

  gaps.sort_by(gap => gap.size)
  certainty = certainty_for(
    farms.size >= regression.min_for_margin
      and not rests_on_one_farm(farms)
      and gaps.all(gap => gap.margin is not none),
    stretch.leaders.size == 1 and not gaps.any(gap => gap.is_within_margin()),
    dispute_of(farms, stretch, fitted.size),
  )
  Lead { stretch, height, gaps, certainty }
}

// The farms that a headline counts as its leader's.
pub fn farms_in(farms: [FarmYields], stretch: Stretch) -> List<FarmYields> {
  farms.filter(farm => stretch.from <= farm.average <= stretch.to)
}

// A straight line can flatter a variety that levels off, so this goes by the harvests themselves.
fn dispute_of(farms: [FarmYields], stretch: Stretch, variety_count: Size) -> Dispute? {
  spec first = stretch.leaders[0]
  claim (result is none) == every other in 0..variety_count {
    other == first or total_in(farms, stretch, other) < total_in(farms, stretch, first)
  }

  // It names the rival that gave the most, or the first in the plan of those that tie.
  claim if result is some(found) {
    most = total_in(farms, stretch, found.rival)
    found.rival != first and found.rival < variety_count and every other in 0..variety_count {
      total = total_in(farms, stretch, other)
      other == first or total < most or (total == most and found.rival <= other)
    }
  }

  claim if result is some(found) {
    count = farms.count(farm => stretch.from <= farm.average <= stretch.to)
    found.rival_mean == total_in(farms, stretch, found.rival) / count
      and found.leader_mean == total_in(farms, stretch, first) / count
  }

  (leader, counted) = (stretch.leaders[0], farms_in(farms, stretch))
  totals = List.filled_by(variety_count, variety => counted.sum(farm => Int(farm.yields[variety])))
  rivals = List.filled_by(variety_count, variety => Size(variety)).filter(it => it != leader)
  rival = try rivals.max_by(it => totals[it])
  if totals[rival] < totals[leader] { return none }
  Dispute {
    rival,
    rival_mean: totals[rival] / counted.size,
    leader_mean: totals[leader] / counted.size,
  }
}

table certainty_for(has_enough_farms: Bool, is_alone: Bool, dispute: Dispute?) -> Certainty {
  false | _     | _           => :few_farms
  true  | false | _           => :close
  true  | true  | some(found) => :disputed(found)
  true  | true  | none        => :clear
}
