// Finlay and Wilkinson's analysis, which fits each variety's yield to the average of its farm. This
// puts its parts together, and claims what the results screen relies on.
import ../../../share/harvest { FarmYields }
import ./disputes { total_in }
import ./fits { Fit, fit_variety, span_of }
import ./leads { Lead, lead_at }
import ./lines { Crossing, Line, Span, Stretch }
import ./margins { can_spare_any }

// `fits` is in the order of the varieties, and every other number for a variety is its position.
pub data Analysis {
  span: Span,
  fits: List<Fit>,
  crossings: List<Crossing>,
  stretches: List<Stretch>,
  on_poorer: Lead,
  on_richer: Lead,
}

pub fn Analysis.lines(self) -> List<Line> { @fits.map(fit => fit.line) }

// Returns none until there are two farms with different averages.
pub fn analyze(farms: [FarmYields]) -> Analysis? {
  claim result?.span == span_of(farms)
  claim if result is some(found) {
    found.crossings == lines.crossings(found.lines(), found.span)
      and found.stretches == lines.stretches(found.lines(), found.span)
      and found.stretches.first() == found.on_poorer.stretch
      and found.stretches.last() == found.on_richer.stretch
  }

  // Each headline names all of the highest lines and no other, from its end of the span for as far
  // as it says. So does the strip under the chart.
  claim if result is some(found) {
    found.on_poorer.stretch.from == found.span.poorest
      and found.on_poorer.stretch.is_true_of(found.lines(), found.span)
      and found.on_richer.stretch.to == found.span.richest
      and found.on_richer.stretch.is_true_of(found.lines(), found.span)
      and every stretch in found.stretches { stretch.is_true_of(found.lines(), found.span) }
  }

  claim if result is some(found) {
    found.fits.size == farms[0].yields.size
      and every fit in found.fits { fit.verdict.describes(fit.line, found.span) }
  }

  claim if result is some(found) {
    found.on_poorer.is_judged_fairly(farms, found.fits.size)
      and found.on_richer.is_judged_fairly(farms, found.fits.size)
  }

  // A variety never has a clear lead on farms where another gave as much.
  claim if result is some(found) {
    every lead in [found.on_poorer, found.on_richer] {
      every leader in lead.stretch.leaders {
        every other in 0..found.fits.size {
          if lead.certainty is :clear and other != leader {
            total_in(farms, lead.stretch, leader) > total_in(farms, lead.stretch, other)
          }
        }
      }
    }
  }

  // If the lines' slopes rest on one farm, neither headline has a margin or judges its lead.
  claim if result is some(found) and not can_spare_any(farms) {
    every lead in [found.on_poorer, found.on_richer] {
      lead.certainty is :few_farms and every gap in lead.gaps { gap.margin is none }
    }
  }

  // Each headline's figures are read at its own end.
  claim if result is some(found) {
    (fitted, span) = (found.lines(), found.span)
    found.on_poorer == lead_at(farms, fitted, span, span.poorest, found.on_poorer.stretch)
      and found.on_richer == lead_at(farms, fitted, span, span.richest, found.on_richer.stretch)
  }

  span = try span_of(farms)
  fits = List.filled_by(farms[0].yields.size, variety => fit_variety(farms, span, variety))
  fitted = fits.map(fit => fit.line)
  stretches = lines.stretches(fitted, span)
  Analysis {
    span,
    crossings: lines.crossings(fitted, span),
    on_poorer: lead_at(farms, fitted, span, span.poorest, stretches[0]),
    on_richer: lead_at(farms, fitted, span, span.richest, stretches[stretches.size - 1]),
    fits,
    stretches,
  }
}
