// What's beside the chart: the varieties' order on a chosen farm, and the crossings in words.
import ../../../share/plan { Variety }
import ../analysis/lines { Span }
import ../analysis/stability { Analysis }
import ../figures { fitted_tonnes, tonnes }
import ./series { VarietyTag, names_of }

// The slider moves in tenths of a t/ha.
const step = 100

fn steps_in(kg: Int) -> Int { (kg + step / 2) / step }

// The slider starts at the poorest farm, and stays within the span when that changes.
pub fn chosen_average(span: Span, slider: Int) -> Int {
  claim span.poorest <= result <= span.richest

  if slider <= steps_in(span.poorest) { return span.poorest }
  if slider >= steps_in(span.richest) { span.richest } else { slider * step }
}

pub view Ranking(varieties: [Variety], analysis: Analysis, edit slider: Int) {
  live span = analysis.span
  live average = chosen_average(@span, @slider)
  live heights = analysis.fits.map(fit => fit.line.height(@span, @average))
  live order = lines.ranking(analysis.lines(), @span, @average)
  live leaders = lines.leaders_at(analysis.lines(), @span, @average)
  live tallest =
    analysis.fits.map(fit => max(fit.line.at_poorest, fit.line.at_richest)).max() else 0

  <div class="stack">
    <h3 class="ranking-title">"On a farm averaging {tonnes(@average)} t/ha"</h3>
    <input
      type="range"
      aria-label="Farm's average yield"
      aria-valuetext="{tonnes(@average)} tonnes per hectare"
      min={steps_in(@span.poorest)}
      max={steps_in(@span.richest)}
      value={steps_in(@average)}
      on.input={@slider = value}
    />
    <ol class="ranking">
      for position in @order {
        <li class="series-{position}">
          <VarietyTag position={position} name={varieties[position].name}/>
          <span class="number">{fitted_tonnes(@heights[position])}</span>
          <div
            class="bar"
            style.width="{100 * max(0, @heights[position]) / max(1, @tallest)}%"
          ></div>
        </li>
      }
    </ol>
    if @leaders.size > 1 {
      <small class="muted tie">"{names_of(varieties, @leaders)} tie for the lead here."</small>
    }
  </div>
}

pub view CrossingList(varieties: [Variety], analysis: Analysis) {
  <div class="stack">
    <h3>"Where the lines cross"</h3>
    if not lines.any_change_places(analysis.lines(), analysis.span) {
      <small class="muted">"No lines cross, so no variety overtakes another."</small>
    } else if analysis.crossings.is_empty() {
      <small class="muted">"No lines cross above zero."</small>
    }
    <ul class="crossings">
      for crossing in analysis.crossings key (crossing.on_poorer, crossing.on_richer) {
        <li>
          <span>
            "{varieties[crossing.on_richer].name} overtakes {varieties[crossing.on_poorer].name}"
          </span>
          <span class="number">"at {tonnes(crossing.average)}"</span>
        </li>
      }
    </ul>
  </div>
}
