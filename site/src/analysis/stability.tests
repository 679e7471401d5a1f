import random
import ../../../share/harvest { Yield }
import ./disputes { Dispute }
import ./leads { Certainty, Gap }

fn farm_yielding(kgs: [Int]) -> FarmYields {
  yields = kgs.map(kg => Yield(kg))
  FarmYields { average: harvest.average(yields), yields }
}

// Each row has one farm's yields, in t/ha.
fn farms_with(rows: [List<Int>]) -> List<FarmYields> {
  rows.map(row => farm_yielding(row.map(tonnes => tonnes * 1_000)))
}

fn analysis_of(rows: [List<Int>]) -> Analysis { analyze(farms_with(rows)) else panic("no lines") }

// The expected figures were worked out separately, from the textbook's formulas.
test "six farms, in no order, give the textbook's lines and margins" {
  found =
    analysis_of([[12, 15, 12], [19, 33, 20], [8, 2, 5], [16, 29, 18], [11, 8, 8], [15, 21, 12]])
  expect found.span == Span { poorest: 5_000, richest: 24_000 }
  expect found.fits.map(fit => (fit.line.at_poorest, fit.line.at_richest))
    == [(8_278, 18_541), (1_847, 33_596), (4_874, 19_863)]
  expect found.fits.map(fit => fit.slope.to_fixed(3)) == ["0.540", "1.671", "0.789"]
  expect found.fits.map(fit => (fit.r_squared else 0.0).to_fixed(3)) == ["0.969", "0.998", "0.979"]
  expect found.fits.map(fit => fit.verdict) == [:holds_up, :needs_good_land, :trails]

  (poorer, richer) = (found.on_poorer, found.on_richer)
  expect poorer.stretch == Stretch { from: 5_000, to: 10_686, leaders: [0] }
  expect richer.stretch == Stretch { from: 10_687, to: 24_000, leaders: [1] }
  expect poorer.runner_up() is some(Gap { rival: 2, size: 3_404, margin: some(3_205..=3_212) })
  expect richer.runner_up() is some(Gap { rival: 2, size: 13_733, margin: some(2_698..=2_704) })
  expect poorer.certainty is :clear and richer.certainty is :clear
}

test "there are no lines until two farms' averages differ" {
  expect analyze([]) is none
  expect analyze(farms_with([[10, 20]])) is none
  expect analyze(farms_with([[10, 20], [20, 10], [15, 15]])) is none
  found = analysis_of([[10, 20], [30, 10]])
  expect found.on_poorer.certainty is :few_farms and found.fits[0].r_squared is none
}

test "a variety that fails everywhere has a flat line, but doesn't hold up" {
  found = analysis_of([[0, 10], [0, 20], [0, 30]])
  expect found.fits[0].slope == 0.0 and found.fits.map(fit => fit.verdict) == [:trails, :does_well]
}

test "a lead that's within the farms' scatter is too close to call" {
  found = analysis_of([[12, 8], [12, 16], [21, 17], [21, 25], [30, 25]])
  expect found.on_poorer.certainty is :close and found.on_richer.certainty is :close
}

test "a lead isn't clear while an erratic variety in third place could be ahead" {
  found = analysis_of([[12, 11, 4], [17, 16, 20], [22, 21, 9], [27, 26, 31], [32, 31, 20]])
  expect found.on_poorer.runner_up() == Gap { rival: 1, size: 1_000, margin: 0 }
  expect found.on_poorer.certainty is :close and found.on_poorer.within_reach() == [2]
}

test "however wide a lead is, it takes five farms to be clear" {
  rows: List<List<Int>> = [[15, 5], [20, 10], [25, 15], [30, 20], [35, 25]]
  expect analysis_of(rows[..4]).on_poorer.certainty is :few_farms
  expect analysis_of(rows).on_poorer.certainty is :clear
}

test "one farm's harvest isn't a clear lead, however many farms lost everything" {
  lead = analysis_of([[0, 0], [0, 0], [0, 0], [0, 0], [21, 20]]).on_richer
  expect lead.certainty is :few_farms and lead.runner_up()?.margin is none
}

test "a farm counts toward a lead's five if just one of the two varieties failed there" {
  rows: List<List<Int>> = [[0, 0], [10, 0], [20, 10], [25, 15], [30, 20], [35, 25]]
  expect analysis_of(rows[..5]).on_richer.certainty is :few_farms
  expect analysis_of(rows).on_richer.certainty is :clear
}

test "a margin needs averages that differ by 0.1 t/ha, whichever farm is left out" {
  (lone, toward) = each((30_000, 1), (3_000, -1))
  (apart, lead) = (each(99, 100), each(0, 1_000))
  averages = [10_000, 10_000, 10_000, 10_000 + toward * apart, lone]
  found = analyze(averages.map(kg => farm_yielding([kg + lead, kg - lead]))) else panic("no lines")
  expected: Certainty = if apart == 99 { :few_farms } else if lead == 0 { :close } else { :clear }
  expect found.on_poorer.certainty == expected and found.on_richer.certainty == expected
}

test "a lead isn't clear at the end where it's a tie" {
  found = analysis_of([[10, 10], [16, 14], [22, 18], [28, 22], [34, 26]])
  expect found.on_poorer.certainty is :close and found.on_richer.certainty is :clear
}

test "a gap is given just when the nearest rival's line is above zero, however slightly" {
  rival = each(0, 1)
  farms = [farm_yielding([5_000, 0, rival]), farm_yielding([9_000, 0, rival])]
  lead = analyze(farms)?.on_poorer else panic("no lines")
  expect lead.has_no_rival_above_zero() == (rival == 0)
  expect lead.runner_up()
    == if rival == 0 { none } else { Gap { rival: 2, size: 4_999, margin: none } }
}

test "varieties with the same harvests share the lead" {
  found = analysis_of([[5, 5], [10, 10], [15, 15], [20, 20], [25, 25]])
  expect found.on_poorer.stretch.leaders == [0, 1] and found.on_poorer.runner_up() is none
  expect found.on_poorer.certainty is :close and found.fits.all(fit => fit.verdict is :average)
}

test "lines that meet at one end share the lead there, and only there" {
  at_poorest = analysis_of([[10, 10], [30, 20]])
  expect at_poorest.on_poorer.stretch == Stretch { from: 10_000, to: 10_000, leaders: [0, 1] }
  expect at_poorest.on_richer.stretch == Stretch { from: 10_001, to: 25_000, leaders: [0] }

  at_richest = analysis_of([[5, 15, 1], [30, 30, 24]])
  expect at_richest.on_poorer.stretch.leaders == [1]
  expect at_richest.on_richer.stretch.leaders == [0, 1]
  expect at_richest.on_richer.runner_up() == Gap { rival: 2, size: 6_000, margin: none }
}

// A farm's average is the mean of its varieties, so the mean of their lines has to be that average.
test "whatever is harvested, the lines average out to the farms' own" (
  rows: List<(Yield, Yield, Yield)>,
) {
  farms =
    rows.map(((a, b, c)) => FarmYields { yields: [a, b, c], average: harvest.average([a, b, c]) })
  found = analyze(farms) else return
  expect (found.fits.sum(fit => Int(fit.line.at_poorest)) - 3 * found.span.poorest).abs() <= 6
  expect (found.fits.sum(fit => Int(fit.line.at_richest)) - 3 * found.span.richest).abs() <= 6
}

// Their lines meet right at zero, whichever way the ends are rounded.
test "two varieties whose yields keep one ratio cross where they reach zero" (seed: u32) {
  var rng = random.new(seed)
  (fewer, more) = (1 + rng.below(4), 5 + rng.below(5))
  shares = [0, 0, 500 + rng.below(500), 2_000 + rng.below(2_000)]
  farms = List.filled_by(4, i => {
    farm_yielding([shares[i] * fewer, shares[i] * more, 5_000 + 10_000 * i])
  })

  found = analyze(farms) else panic("no lines")
  expect found.crossings.any(it => it.on_poorer == 0 and it.on_richer == 1)
}

// This checks what a 95% margin promises, and doesn't use its formula.
test "chance alone gives a clear lead in about one trial in twenty, at most" {
  set_time_limit(2m)
  (harvested, lost) = (each(2, 5, 10, 20), each(0, 3, 10))
  var rng = random.new(1), on_poorer = 0, on_richer = 0
  for _ in 0..1_000 {
    var farms = farms_with(List.filled(lost, [0, 0]))
    for _ in 0..harvested {
      // The two varieties are just as good as each other.
      land = 5_000 + rng.below(25_000)
      yields = List.filled_by(2, _ => Yield(land + rng.below(4_000) + rng.below(4_000)))
      farms.push(FarmYields { average: harvest.average(yields), yields })
    }

    found = analyze(farms) else continue
    if found.on_poorer.certainty is :clear { on_poorer += 1 }
    if found.on_richer.certainty is :clear { on_richer += 1 }
  }

  // That's three standard errors above the 50 that are due.
  expect on_poorer <= 70 and on_richer <= 70
}

// Farms that average about 5 to 45 t/ha, of which few are rich. Each variety has a vigor, where 1
// is ordinary, and its plots scatter by a fifth of their yield.
fn scattered_farms(edit rng: random.Rng, count: Int, vigors: [F64]) -> List<FarmYields> {
  List.filled_by(count, _ => {
    land = 15_000.0 * (0.55 * rng.normal()).exp()
    kgs = vigors.map(vigor => land * vigor * (1.0 + 0.2 * rng.normal()))
    farm_yielding(kgs.map(kg => kg.to_int_clamped(0, harvest.max_yield)))
  })
}

test "if richer land scatters more, chance gives a clear lead there in about 9% of trials" {
  set_time_limit(2m)
  var rng = random.new(1), on_poorer = 0, on_richer = 0
  for _ in 0..2_000 {
    found = analyze(scattered_farms(edit rng, 20, [1.0, 1.0])) else continue
    if found.on_poorer.certainty is :clear { on_poorer += 1 }
    if found.on_richer.certainty is :clear { on_richer += 1 }
  }

  // Each is three standard errors above what's due, which is 5% and 9%.
  expect on_poorer <= 130 and on_richer <= 220
}

// ## A plain model of the fit
// It uses the textbook's sums in whole numbers, and shares no code with regression.stet.

data Sums { n: i128, x: i128, y: i128, xx: i128, xy: i128, yy: i128 }

fn sums_of(points: [(Int, Int)]) -> Sums {
  Sums {
    n: i128(points.size),
    x: i128(points.sum(((x, _)) => x)),
    y: i128(points.sum(((_, y)) => y)),
    xx: i128(points.sum(((x, _)) => x * x)),
    xy: i128(points.sum(((x, y)) => x * y)),
    yy: i128(points.sum(((_, y)) => y * y)),
  }
}

fn Sums.sxx(self) -> i128 { @n * @xx - @x * @x }
fn Sums.sxy(self) -> i128 { @n * @xy - @x * @y }
fn Sums.syy(self) -> i128 { @n * @yy - @y * @y }

// The least-squares line's height at `x`, times n and sxx.
fn Sums.scaled_height(self, x: Int) -> i128 { @y * @sxx() + @sxy() * (@n * i128(x) - @x) }

// Whether `height` is the least-squares line's height at `x`, to the nearest kg/ha. The fit is in
// floating point, so one that's within a millionth of a half may be rounded either way.
fn Sums.line_gives(self, x: Int, height: Int) -> Bool {
  scale = @n * @sxx()
  error = i128(height) * scale - @scaled_height(x)
  error.abs() * 1_000_000 <= scale * 500_001
}

// The 97.5% points of Student's t, as a table prints them, for 5 to 12 farms.
const printed_t = [3.182, 2.776, 2.571, 2.447, 2.365, 2.306, 2.262, 2.228]

fn Sums.standard_error(self, x: Int, farms_with_roots: Int) -> F64 {
  (n, freedom) = (F64(@n), F64(farms_with_roots - 2))
  variance = F64(@syy() * @sxx() - @sxy() * @sxy()) / F64(@sxx()) / n / freedom
  distance = F64(@n * i128(x) - @x)
  (variance * (1.0 + distance * distance / F64(@sxx())) / n).sqrt()
}

fn Sums.height(self, x: Int) -> F64 { F64(@scaled_height(x)) / F64(@n * @sxx()) }

fn without(farms: [FarmYields], left_out: Size) -> List<FarmYields> {
  farms[..left_out] + farms[left_out + 1..]
}

fn differences(farms: [FarmYields], leader: Size, rival: Size) -> Sums {
  sums_of(farms.map(farm => (Int(farm.average), farm.yields[leader] - farm.yields[rival])))
}

fn model_margin(farms: [FarmYields], leader: Size, rival: Size, average: Int) -> F64? {
  with_roots = farms.count(farm => farm.yields[leader] + farm.yields[rival] != 0)
  if with_roots < 5 { return none }
  all = differences(farms, leader, rival)
  var squares = 0.0
  for left_out in 0..farms.size {
    rest = without(farms, left_out)
    if not rest.any(a => rest.any(b => a.average - b.average >= 100)) { return none }
    moved = differences(rest, leader, rival).height(average) - all.height(average)
    squares += moved * moved
  }

  printed_t[with_roots - 5] * max(all.standard_error(average, with_roots), squares.sqrt())
}

fn check_against_model(farms: [FarmYields]) {
  found = analyze(farms) else return
  for variety, line in found.lines() {
    sums = sums_of(farms.map(farm => (Int(farm.average), Int(farm.yields[variety]))))
    expect sums.line_gives(found.span.poorest, line.at_poorest)
    expect sums.line_gives(found.span.richest, line.at_richest)
  }

  for (lead, average) in [
    (found.on_poorer, found.span.poorest),
    (found.on_richer, found.span.richest),
  ] {
    for gap in lead.gaps {
      modeled = model_margin(farms, lead.stretch.leaders[0], gap.rival, average)
      expect (gap.margin is none) == (modeled is none)
      (some(margin), some(expected)) = (gap.margin, modeled) else continue

      // The app's t is within 0.2% of the table's, and its margin is rounded, though never to zero.
      is_raised = margin == 1 and expected < 0.5
      expect is_raised or (F64(margin) - expected).abs() <= 0.002 * expected + 0.5
    }
  }
}

test "the lines and the margins agree with the textbook's sums" (
  rows: List<(Yield, Yield, Yield)>,
) {
  check_against_model(rows[..min(rows.size, 12)].map(((a, b, c)) => farm_yielding([a, b, c])))
}

test "the model agrees on realistic harvests, with farms that lost everything" (seed: u32) {
  var rng = random.new(seed)
  (harvested, lost) = (4 + rng.below(9), rng.below(3))
  farms = scattered_farms(edit rng, harvested, [1.0, 0.9, 1.1])
  check_against_model(farms + farms_with(List.filled(lost, [0, 0, 0])))
}

// Without the last farm, the gap's line falls by 4,000 kg for each kg of the average.
test "the model agrees on a margin that's far beyond any yield" {
  farms = List.filled(2, farm_yielding([200_000, 0]))
    + List.filled(2, farm_yielding([200, 200_000]))
    + [farm_yielding([0, 2])]
  check_against_model(farms)
  expect analyze(farms)?.on_poorer.gaps.first()?.margin is some(1_200_000_000..=1_300_000_000)
}

// ## Leaving out a farm

// Expects each clear lead to hold without any one farm, and returns how many there are.
fn check_clear_leads(farms: [FarmYields]) -> Int {
  found = analyze(farms) else return 0
  ends = [(found.on_poorer, found.span.poorest), (found.on_richer, found.span.richest)]
  clear = ends.filter(((lead, _)) => lead.certainty is :clear)
  for (lead, average) in clear {
    for left_out in 0..farms.size {
      for rival in 0..found.fits.size {
        rest = differences(without(farms, left_out), lead.stretch.leaders[0], rival)
        expect rest.sxx() > 0 and rest.scaled_height(average) >= 0
      }
    }
  }

  clear.size
}

test "leaving out any one farm never puts a rival ahead of a clear leader" (seed: u32) {
  set_time_limit(2m)
  var rng = random.new(seed), clear = 0
  for _ in 0..50 {
    vigors = List.filled_by(2 + rng.below(3), _ => 0.5 + rng.float())
    count = 5 + rng.below(12)
    clear += check_clear_leads(scattered_farms(edit rng, count, vigors))
  }

  expect clear > 0
}

// The first two lines round to 1 kg/ha apart at the richest farm, for one kg/ha on one farm.
test "the rounding of two lines doesn't make a clear lead" {
  rows: List<List<Int>> = [
    [23, 23, 3],
    [18, 18, 0],
    [24, 24, 2],
    [10, 10, 1],
    [17, 17, 1],
    [6, 6, 1],
    [24, 24, 2],
  ]
  found =
    analyze(farms_with(rows) + [farm_yielding([13_000, 12_999, 2_000])]) else panic("no lines")
  expect found.on_richer.runner_up()?.size == 1 and found.on_richer.certainty is :close
}

// ## Leads and harvests

// Each variety follows the land within a floor and a ceiling of its own. Yields are in half t/ha,
// so that means are often equal.
fn leveling_farms(edit rng: random.Rng) -> List<FarmYields> {
  habits = List.filled_by(2 + rng.below(3), _ => {
    (rng.below(3) - 1, 40 * rng.below(2), 40 + 25 * rng.below(3))
  })

  List.filled_by(15 + rng.below(15), _ => {
    land = 12 + rng.below(77)
    farm_yielding(
      habits.map(((extra, floor, ceiling)) => 500 * (land + extra).clamp(floor, ceiling))
    )
  })
}

// Each variety's total, on the farms that a headline counts.
fn totals_for(farms: [FarmYields], lead: Lead) -> List<Int> {
  var totals = List.filled(farms[0].yields.size, 0)
  for farm in farms {
    if farm.average < lead.stretch.from or farm.average > lead.stretch.to { continue }
    for variety, kg in farm.yields { totals[variety] += kg }
  }

  totals
}

// For a lead that its margins would make clear. It's disputed unless the leader gave more than
// every rival on the farms that its headline counts.
fn model_certainty(farms: [FarmYields], lead: Lead) -> Certainty {
  (totals, leader) = (totals_for(farms, lead), lead.stretch.leaders[0])
  var rival = if leader == 0 { 1 } else { 0 }
  for variety, total in totals {
    if variety != leader and total > totals[rival] { rival = variety }
  }

  if totals[leader] > totals[rival] { return :clear }
  count = farms.count(farm => lead.stretch.from <= farm.average <= lead.stretch.to)
  :disputed(Dispute {
    rival,
    rival_mean: totals[rival] / count,
    leader_mean: totals[leader] / count,
  })
}

test "however varieties level off, a clear leader gave the most on its farms" (seed: u32) {
  set_time_limit(2m)
  var rng = random.new(seed), clear = 0
  for _ in 0..50 {
    farms = leveling_farms(edit rng)
    found = analyze(farms) else continue
    for lead in [found.on_poorer, found.on_richer] {
      if lead.certainty is :close | :few_farms { continue }
      expect lead.certainty == model_certainty(farms, lead)
      if lead.certainty is not :clear { continue }
      totals = totals_for(farms, lead)
      expect totals.count(total => total >= totals[lead.stretch.leaders[0]]) == 1
      clear += 1
    }
  }

  expect clear > 0
}

// On 20 farms, the land gives 6, 8, 10 and so on to 44 t/ha. `yields_on` has a farm's in kg/ha.
fn poorer_lead_for(yields_on: fn(Int) -> List<Int>) -> Lead {
  farms = List.filled_by(20, i => farm_yielding(yields_on(6_000 + 2_000 * i)))
  analyze(farms)?.on_poorer else panic("no lines")
}

test "one kg/ha on one farm decides whether the harvests disagree" {
  extra = each(-1, 0, 1)
  lead =
    poorer_lead_for(land => [land, if land == 6_000 { land + extra } else { min(land, 20_000) }])
  expect lead.stretch.leaders == [1] and (lead.certainty is :clear) == (extra == 1)
}

test "a dispute names the rival with the highest mean, or the first of those that tie" {
  (extra, named) = each((0, 1), (4, 2))
  lead = poorer_lead_for(land => [min(land - 500, 20_000), land, land + extra])
  expect lead.certainty is :disputed(dispute) and dispute.rival == named
}

// B gave 0.5 t/ha more on each of the other 16 farms that its headline counts.
test "a failed plot counts as zero in the means that a lead is checked against" {
  rows = List.filled_by(80, i => 6_000 + 2_000 * (i % 20))
  farms = rows.map(land => farm_yielding([land, min(land + 500, 20_000)])) + farms_with([[10, 0]])
  expect analyze(farms)?.on_poorer.certainty
    == :disputed(Dispute { rival: 0, rival_mean: 154_000 / 17, leader_mean: 152_000 / 17 })
}

test "a mean that's just under a half isn't shown rounded up" {
  lead = poorer_lead_for(land => [land, min(land - if land == 6_000 { 451 } else { 450 }, 20_000)])
  expect lead.certainty == :disputed(Dispute { rival: 0, rival_mean: 9_000, leader_mean: 8_549 })
}
