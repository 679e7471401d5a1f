// Fitting a straight line by least squares.

pub data Point { x: F64, y: F64 }

// Each spread is a sum of squared distances: from the mean for x and y, and from the line for
// `leftover_spread`.
pub type Regression {
  points: List<Point>,
  mean: Point,
  pub readonly slope: F64,
  x_spread: F64,
  y_spread: F64,
  leftover_spread: F64,
}

// At least two of the points need a different x.
pub fn fit(points: [Point]) -> Regression {
  count = F64(points.size)
  mean = Point { x: points.sum(it => it.x) / count, y: points.sum(it => it.y) / count }
  x_spread = points.sum(it => squared(it.x - mean.x))
  slope = points.sum(it => (it.x - mean.x) * (it.y - mean.y)) / x_spread
  Regression {
    points,
    mean,
    slope,
    x_spread,
    y_spread: points.sum(it => squared(it.y - mean.y)),
    leftover_spread: points.sum(it => squared(it.y - mean.y - slope * (it.x - mean.x))),
  }
}

fn squared(value: F64) -> F64 { value * value }

pub fn Regression.at(self, x: F64) -> F64 { @mean.y + @slope * (x - @mean.x) }

// The share of y's spread that the line accounts for. Any line fits two points, or a constant y.
pub fn Regression.r_squared(self) -> F64? {
  if @points.size <= 2 or @y_spread == 0.0 {
    none
  } else {
    max(0.0, 1.0 - @leftover_spread / @y_spread)
  }
}

// Half the width of the 95% confidence interval for `at(x)`. It's the larger of two: one that takes
// all the points to scatter alike, and one that goes by how far single points sway the line.
// `measured` is how many of the points were free to scatter. Whichever is left out, two of the rest
// need a different x.
pub fn Regression.margin_at(self, x: F64, measured: Int) -> F64 {
  require measured - 2 >= 3  // `t_quantile` is only good from 3 degrees of freedom on.

  freedom = F64(measured - 2)
  by_scatter = @leftover_spread / freedom * @weight(x, x)
  by_sway = @points.sum(point => squared(@sway(point, x)))
  t_quantile(freedom) * max(by_scatter, by_sway).sqrt()
}

// How far `at(x)` rises for each unit that a point at `point_x` does.
fn Regression.weight(self, point_x: F64, x: F64) -> F64 {
  1.0 / F64(@points.size) + (point_x - @mean.x) * (x - @mean.x) / @x_spread
}

// How far `at(x)` would fall if the line were fitted again without this point. Leaving a point out
// is the same as moving it onto the line of the rest, so that takes no second fit.
fn Regression.sway(self, point: Point, x: F64) -> F64 {
  above_the_rest = (point.y - @at(point.x)) / (1.0 - @weight(point.x, point.x))
  above_the_rest * @weight(point.x, x)
}

// The 97.5% point of Student's t, by its series in 1/freedom (Abramowitz and Stegun, 26.7.5). It's
// within 0.2% from 3 degrees of freedom on.
fn t_quantile(freedom: F64) -> F64 {
  1.959964 + (2.372271 + (2.822499 + (2.555850 + 1.589534 / freedom) / freedom) / freedom) / freedom
}

test "the series agrees with a printed table of t" {
  (freedom, printed) =
    each((3.0, 3.182), (4.0, 2.776), (10.0, 2.228), (30.0, 2.042), (120.0, 1.980))
  expect (t_quantile(freedom) / printed - 1.0).abs() < 0.002
}
