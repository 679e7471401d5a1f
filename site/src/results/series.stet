// Each variety has a color and a shape, so that it can be told apart without color too.
import ../../../share/plan { Variety }

// A circle, a square, two triangles, a diamond, a plus, a star and an hourglass, each around 0,0.
const shapes: List<Text> = [
  "M-4.5 0a4.5 4.5 0 1 0 9 0a4.5 4.5 0 1 0-9 0z",
  "M-4-4h8v8h-8z",
  "M0-5.5l5.2 9.5h-10.4z",
  "M0-5.6l5.6 5.6l-5.6 5.6l-5.6-5.6z",
  "M0 5.5l5.2-9.5h-10.4z",
  "M-1.8-5.2h3.6v3.4h3.4v3.6h-3.4v3.4h-3.6v-3.4h-3.4v-3.6h3.4z",
  "M0-6l1.8 3.6l4 .6l-2.9 2.8l.7 4l-3.6-1.9l-3.6 1.9l.7-4l-2.9-2.8l4-.6z",
  "M-4.5-4.5h9l-3 4.5l3 4.5h-9l3-4.5z",
]

expect shapes.size == plan.max_varieties

// Draws a variety's mark, given its position in the trial.
pub view Mark(position: Size, ...path) {
  <path class="mark series-{position}" d={shapes[position]} .../>
}

pub view VarietyTag(position: Size, name: Str) {
  <span class="variety-tag">
    <svg viewBox="-7 -7 14 14" aria-hidden="true"><Mark position={position}/></svg>
    {name}
  </span>
}

// Writes a list such as "A, B and C". There has to be at least one.
pub fn names_of(varieties: [Variety], positions: [Size], conjunction: Str = "and") -> Text {
  names = positions.map(position => varieties[position].name)
  last = names.size - 1
  if last == 0 { names[0] } else { "{names[..last].join(", ")} {conjunction} {names[last]}" }
}
