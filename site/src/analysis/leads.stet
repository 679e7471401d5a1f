// Who leads on the poorer or the richer farms, and how sure that is.
import ../../../share/harvest { FarmYields }
import ./disputes { Dispute, dispute_of, total_in }
import ./lines { Line, Span, Stretch }
import ./margins { can_judge_lead, can_spare_any, margin_between }

// Who leads at one end of the span. `gaps` has every other variety, starting with the nearest.
pub data Lead { stretch: Stretch, height: Int, gaps: List<Gap>, certainty: Certainty }

// How far a rival's line is below the leader's, with the 95% margin of that.
pub data Gap { rival: Size, size: Int, margin: Int? }

fn Gap.is_within_margin(self) -> Bool { @margin is some(margin) and @size <= margin }

// Whether there are rivals, and none of their lines is above zero.
pub fn Lead.has_no_rival_above_zero(self) -> Bool {
  @gaps.first() is some(nearest_gap) and nearest_gap.size >= @height
}

// The gap that a headline gives. There's none if all the varieties tie, or no rival is above zero.
pub fn Lead.runner_up(self) -> Gap? {
  // It's never larger than the leader's own figure.
  claim if result is some(gap) { gap.size <= @height }

  if @has_no_rival_above_zero() { none } else { @gaps.first() }
}

// The rivals whose gap is no more than its margin.
pub fn Lead.within_reach(self) -> List<Size> {
  @gaps.filter(gap => gap.is_within_margin()).map(gap => gap.rival)
}

pub type Certainty = clear | disputed(Dispute) | close | few_farms

pub table Certainty.label(self) -> Str {
  :clear       => "Clear lead"
  :disputed(_) => "Harvests disagree"
  :close       => "Too close to call"
  :few_farms   => "Too few farms to be sure"
}

table certainty_for(has_enough_farms: Bool, is_alone: Bool, dispute: Dispute?) -> Certainty {
  false | _     | _           => :few_farms
  true  | false | _           => :close
  true  | true  | some(found) => :disputed(found)
  true  | true  | none        => :clear
}

// No rival is overlooked, and the lead is clear exactly when it has five farms of which it can
// spare any, isn't shared, has a margin against each rival that it's beyond, and gave more than
// each on its own farms. If only that last fails, it's disputed.
pub spec fn Lead.is_judged_fairly(self, farms: [FarmYields], variety_count: Int) -> Bool {
  has_every_rival = every variety in 0..variety_count {
    @stretch.leaders.has(variety) != any gap in @gaps { gap.rival == variety }
  }

  is_alone = @stretch.leaders.size == 1
    and every gap in @gaps { gap.margin is some(margin) and gap.size > margin }
  has_enough_farms = farms.size >= 5
    and can_spare_any(farms)
    and every gap in @gaps { gap.margin is not none }
  gave_most = every leader in @stretch.leaders {
    every other in 0..variety_count {
      other == leader or total_in(farms, @stretch, other) < total_in(farms, @stretch, leader)
    }
  }

  has_every_rival and match @certainty {
    :few_farms => not has_enough_farms
    :clear => has_enough_farms and is_alone and gave_most
    :disputed(_) => has_enough_farms and is_alone and not gave_most
    :close => has_enough_farms and not is_alone
  }
}

pub fn lead_at(
  farms: [FarmYields],
  fitted: [Line],
  span: Span,
  average: Int,
  stretch: Stretch,
) -> Lead {
  claim result.stretch == stretch and result.is_judged_fairly(farms, fitted.size)
  claim result.height == fitted[stretch.leaders[0]].height(span, average)
  claim every gap in result.gaps {
    gap.size == result.height - fitted[gap.rival].height(span, average)
      and gap.margin == margin_between(farms, stretch.leaders[0], gap.rival, average)
  }

  // Nobody is told that a lead is clear unless five farms had some roots to compare with each
  // rival.
  claim if result.certainty is :clear {
    every gap in result.gaps {
      farms.count(farm => farm.yields[stretch.leaders[0]] > 0 or farm.yields[gap.rival] > 0) >= 5
    }
  }

  claim if result.certainty is :disputed(dispute) {
    dispute_of(farms, stretch, fitted.size) == dispute
  }

  claim every i in 1..result.gaps.size { result.gaps[i - 1].size <= result.gaps[i].size }

  // It gives a gap if any rival's line is above zero, and otherwise says that none is.
  spec is_any_above_zero = any gap in result.gaps { fitted[gap.rival].height(span, average) > 0 }
  claim (result.runner_up() is not none) == is_any_above_zero
  claim result.has_no_rival_above_zero() == (not is_any_above_zero and not result.gaps.is_empty())

  leader = stretch.leaders[0]
  height = fitted[leader].height(span, average)
  var gaps = List<Gap>()
  for rival, line in fitted {
    invariant every variety in 0..rival {
      stretch.leaders.has(variety) != any gap in gaps { gap.rival == variety }
    }

    invariant every gap in gaps { gap.rival < rival }

    if stretch.leaders.has(rival) { continue }
    margin = margin_between(farms, leader, rival, average)
    gaps.push(Gap { rival, size: height - line.height(span, average), margin })
  }

  gaps.sort_by(gap => gap.size)
  certainty = certainty_for(
    can_judge_lead(farms, gaps.map(gap => gap.margin)),
    stretch.leaders.size == 1 and not gaps.any(gap => gap.is_within_margin()),
    dispute_of(farms, stretch, fitted.size),
  )
  Lead { stretch, height, gaps, certainty }
}
