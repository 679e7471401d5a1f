// The lemmas that the claims in lines.stet rest on.
part of lines

// Varieties that are the leaders on two farms are the leaders on any farm in between.
proof fn leaders_last(named: [Size], lines: [Line], span: Span, from: Int, between: Int, to: Int) {
  require from <= between <= to
  require are_leaders(named, lines, span, from), are_leaders(named, lines, span, to)
  claim are_leaders(named, lines, span, between)

  if lines.is_empty() { return }
  one_is_highest(lines, span, from)
  prove every a in lines {
    every b in lines { keeps_order(a, b, span, from, between, to) }
  } by {
    lines_keep_order(a, b, span, from, between, to)
  }
}

proof fn one_is_highest(lines: [Line], span: Span, average: Int) {
  require not lines.is_empty()
  claim any variety in 0..lines.size { is_highest(lines, span, variety, average) }

  if lines.size > 1 { one_is_highest(lines[..lines.size - 1], span, average) }
}

spec fn keeps_order(a: Line, b: Line, span: Span, from: Int, between: Int, to: Int) -> Bool {
  (if a.exact_height(span, from) >= b.exact_height(span, from)
      and a.exact_height(span, to) >= b.exact_height(span, to) {
    a.exact_height(span, between) >= b.exact_height(span, between)
  })
    and (if a.exact_height(span, from) > b.exact_height(span, from)
        and a.exact_height(span, to) > b.exact_height(span, to) {
          a.exact_height(span, between) > b.exact_height(span, between)
        })
}

proof fn lines_keep_order(a: Line, b: Line, span: Span, from: Int, between: Int, to: Int) {
  require from <= between <= to
  claim keeps_order(a, b, span, from, between, to)
}
