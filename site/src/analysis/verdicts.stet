// What a variety's line says of it, such as that it holds up on poor land.
import ./lines { Height, Line, Span }

// How a variety's line compares with the farm's average, at the two ends.
pub table Verdict | label: Str {
  holds_up        | "Holds up on poor land"
  needs_good_land | "Needs good land"
  does_well       | "Does well throughout"
  average         | "Matches the average"
  trails          | "Trails throughout"
}

// What each verdict says of a line. It's level with the average if it's within 50 kg/ha of it.
pub spec fn Verdict.describes(self, line: Line, span: Span) -> Bool {
  (on_poorest, on_richest) = (line.at_poorest - span.poorest, line.at_richest - span.richest)
  (least, most) = (min(on_poorest, on_richest), max(on_poorest, on_richest))
  match self {
    :holds_up => on_poorest >= 50 and on_richest <= -50
    :needs_good_land => on_poorest <= -50 and on_richest >= 50
    :does_well => least > -50 and most >= 50
    :average => least > -50 and most < 50
    :trails => least <= -50 and most < 50
  }
}

// A flat line isn't enough to hold up, since a variety that fails everywhere has one.
pub fn verdict(line: Line, span: Span) -> Verdict {
  claim every given: Verdict { (result == given) == given.describes(line, span) }

  // Nothing is recommended for poor land if it yields less than the average there, and nothing that
  // beats the average there is said to need good land.
  claim if result is :holds_up { line.at_poorest > span.poorest }
  claim if result is :needs_good_land {
    line.at_poorest < span.poorest and line.at_richest > span.richest
  }

  verdict_for(side(line.at_poorest, span.poorest), side(line.at_richest, span.richest))
}

type Side = below | level | above

// A difference that would be shown as 0.0 t/ha counts as level.
fn side(height: Height, average: Int) -> Side {
  if height - average >= 50 { :above } else if average - height >= 50 { :below } else { :level }
}

table verdict_for(on_poorest: Side, on_richest: Side) -> Verdict {
  :above | :below => :holds_up
  :below | :above => :needs_good_land
  :level | :level => :average
  :below | _      => :trails
  _      | :below => :trails
  _      | _      => :does_well
}

// A verdict looks only at the two ends, but what it says of the farms between them is true too.
pub proof fn verdict_is_true_throughout(line: Line, span: Span, average: Int) {
  require span.poorest <= average <= span.richest

  spec width = span.richest - span.poorest
  spec height = line.exact_height(span, average)
  claim if verdict(line, span) is :does_well | :average { height > (average - 50) * width }
  claim if verdict(line, span) is :trails | :average { height < (average + 50) * width }
}
