// Fitting each variety's yield to the average of its farm.
import ../../../share/harvest { FarmYields }
import ./lines { Height, Line, Span }
import ./regression { Point, Regression }
import ./verdicts { Verdict, verdict }

// Farms that are closer than this, in kg/ha, look the same on the screen, and so give no slope.
pub const min_span = 100

pub fn span_of(farms: [FarmYields]) -> Span? {
  // The lines reach every farm, and go no further.
  claim if result is some(span) {
    farms.all(farm => span.poorest <= farm.average <= span.richest)
      and farms.any(farm => farm.average == span.poorest)
      and farms.any(farm => farm.average == span.richest)
  }

  claim if result is none {
    every a in farms {
      every b in farms { a.average - b.average < 100 }
    }
  }

  averages = farms.map(farm => farm.average)
  (poorest, richest) = (try averages.min(), try averages.max())
  if richest - poorest < min_span { none } else { Span { poorest, richest } }
}

pub data Fit { line: Line, slope: F64, r_squared: F64?, verdict: Verdict }

pub fn fit_variety(farms: [FarmYields], span: Span, variety: Size) -> Fit {
  fitted = against_average(farms, farm => farm.yields[variety])
  line = Line {
    at_poorest: nearest(fitted.at(F64(span.poorest))),
    at_richest: nearest(fitted.at(F64(span.richest))),
  }

  Fit { line, slope: fitted.slope, r_squared: fitted.r_squared(), verdict: verdict(line, span) }
}

pub fn against_average(farms: [FarmYields], value: fn(FarmYields) -> Int) -> Regression {
  regression.fit(farms.map(farm => Point { x: F64(farm.average), y: F64(value(farm)) }))
}

fn nearest(kg: F64) -> Height { Height(kg.round().to_int() else panic("a fit is finite")) }
