import ./harvest { harvested, plots_yielding }

// The letters of the odd plots.
fn odd_among(outcomes: [Outcome]) -> Text {
  var letters = ""
  for position, letter in ["A", "B", "C"][..outcomes.size] {
    if oddity(outcomes, position) is not none { letters.add(letter) }
  }

  letters
}

test "a harvest is odd if it's over 60 t/ha, or far from every other on its farm" {
  (yields, odd) = each(
    ("10 12 36", ""),
    ("12 15 4", ""),
    ("0 0 12", ""),
    ("55 58 60", ""),
    ("30 - -", ""),
    ("10 12 36.1", "C"),
    ("12 15 3.9", "C"),
    ("0 2 12", "BC"),
    ("12 - 40", "AC"),
    ("70 75 80", "ABC"),
    ("60.1 - 0", "A"),
    ("2 40 40", "A"),
    ("0 0 0", ""),
  )
  expect odd_among(plots_yielding(yields)) == odd
}

test "exactly three times isn't odd, however the yields are rounded" {
  expect odd_among([harvested(30, 10), harvested(30, 30)]) == ""
  expect odd_among([harvested(30, 10), harvested(30, 30.01)]) == "AB"
}

test "plots are compared by their yields, and not their weights" {
  expect odd_among([harvested(10, 10), harvested(100, 100)]) == ""
  expect odd_among([harvested(10, 40), harvested(100, 40)]) == "AB"
}
