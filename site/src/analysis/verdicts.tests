// The ends are how far the line is above the poorest farm's average, and the richest's.
fn label_for(on_poorest: Int, on_richest: Int) -> Str {
  line = Line { at_poorest: 5_000 + on_poorest, at_richest: 20_000 + on_richest }
  verdict(line, Span { poorest: 5_000, richest: 20_000 }).label
}

test label_for {
  50, -50 => "Holds up on poor land"
  -50, 50 => "Needs good land"
  50, -49 => "Does well throughout"
  -49, 50 => "Does well throughout"
  49, -49 => "Matches the average"
  49, -50 => "Trails throughout"
  -50, 49 => "Trails throughout"
}
