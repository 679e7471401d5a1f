// Each variety's yield against its farm's average, with the fitted lines and where they cross.
import ../../../share/plan { Variety }
import ../../../src/results { ChartedFarm, Results }
import ../analysis/lines { Crossing, Line, Span }
import ../analysis/stability { Analysis }
import ../figures { tick_label, tonnes }
import ./scale { Frame, axis }
import ./series { Mark, VarietyTag, names_of }

// The height of a line's label, as a percentage of the chart's.
const label_gap = 4.5

// Any more marks than this would bury the lines, so they're then drawn small and pale.
const most_bold_marks = 200

fn frame_for(farms: [ChartedFarm], analysis: Analysis?) -> Frame {
  averages = farms.map(farm => Int(farm.harvest.average))
  var heights = farms.flat_map(farm => farm.harvest.yields.map(kg => Int(kg)))
  if analysis is some(found) {
    for fit in found.fits { heights.push(max(fit.line.at_poorest, fit.line.at_richest)) }
  }

  Frame { x: axis(averages.min() else 0, averages.max() else 0), y: axis(0, heights.max() else 0) }
}

// Without an analysis, there are only the marks. `marker` is a farm average to point out.
pub view Chart(results: Results, analysis: Analysis?, marker: Int?) {
  live frame = frame_for(results.farms, analysis)
  var chosen_id: Int? = none
  live chosen = results.varieties.find_where(variety => variety.id == @chosen_id)
  live is_crowded = results.farms.size * results.varieties.size > most_bold_marks

  <Legend varieties={results.varieties} chosen_id={edit @chosen_id}/>
  <div class="chart">
    <small class="y-title">"Variety's yield (t/ha)"</small>
    <div class="canvas" class.crowded={@is_crowded} class.picking={@chosen is not none}>
      <svg
        role="img"
        aria-label="Each variety's yield against its farm's average. The table below has the lines' figures."
      >
        <Grid frame={@frame}/>
        if marker is some(average) {
          <line
            class="marker"
            x1={@frame.left(average)}
            x2={@frame.left(average)}
            y1="0"
            y2="100%"
          />
        }
        <g class="marks">
          for position, variety in results.varieties {
            <g
              class="series series-{position}"
              class.faded={@chosen is some(other) and other != position}
            >
              for farm in results.farms {
                <Dot frame={@frame} farm={farm} position={position} name={variety.name}/>
              }
            </g>
          }
        </g>
        if analysis is some(found) {
          for crossing in found.crossings key (crossing.on_poorer, crossing.on_richer) {
            if @chosen is some(position)
                and position != crossing.on_poorer
                and position != crossing.on_richer {
              continue
            }
            <CrossingRing
              frame={@frame}
              analysis={found}
              crossing={crossing}
              varieties={results.varieties}
            />
          }

          // The lines come last, so that nothing is drawn over them.
          for position, fit in found.fits key position {
            <g
              class="series series-{position}"
              class.faded-line={@chosen is some(other) and other != position}
            >
              <FittedLine frame={@frame} span={found.span} line={fit.line}/>
            </g>
          }
        }
      </svg>
      if analysis is some(found) {
        <LineLabels frame={@frame} analysis={found} varieties={results.varieties}/>
      }
    </div>
    <small class="x-title">"← Poorer" <span>"Farm's average yield (t/ha)"</span> "Richer →"</small>
    if analysis is some(found) {
      <LeaderBand frame={@frame} analysis={found} varieties={results.varieties}/>
    }
  </div>
}

view Legend(varieties: [Variety], edit chosen_id: Int?) {
  <div class="legend" role="group" aria-label="Pick out a variety">
    for position, variety in varieties {
      <button
        class="small"
        aria-pressed={@chosen_id == variety.id}
        on.click={@chosen_id = if @chosen_id == variety.id { none } else { variety.id }}
      >
        <VarietyTag position={position} name={variety.name}/>
      </button>
    }
  </div>
}

view Grid(frame: Frame) {
  for tick in frame.y.ticks() {
    <line
      class="rule"
      class.baseline={tick == 0}
      x1="0"
      x2="100%"
      y1={frame.top(tick)}
      y2={frame.top(tick)}
    />
    <text class="y-tick" x="-8" y={frame.top(tick)} dy="4">{tick_label(tick)}</text>
  }
  for tick in frame.x.ticks() {
    <text class="x-tick" x={frame.left(tick)} y="100%" dy="20">{tick_label(tick)}</text>
  }

  // A variety that always yielded its farm's average would lie on this line.
  end = min(frame.x.high, frame.y.high)

  <line class="par" x1="0" y1={frame.top(frame.x.low)} x2={frame.left(end)} y2={frame.top(end)}/>
}

// A line stops where it reaches zero.
view FittedLine(frame: Frame, span: Span, line: Line) {
  live zero_at = lines.crossing(line, Line { at_poorest: 0, at_richest: 0 }, span)
  live from = if line.at_poorest < 0 { @zero_at else span.poorest } else { span.poorest }
  live to = if line.at_richest < 0 { @zero_at else span.richest } else { span.richest }

  <line
    class="fitted"
    x1={frame.left(@from)}
    y1={frame.top(max(0, line.at_poorest))}
    x2={frame.left(@to)}
    y2={frame.top(max(0, line.at_richest))}
  />
}

view Dot(frame: Frame, farm: ChartedFarm, position: Size, name: Str) {
  live kg = farm.harvest.yields[position]
  live outcome = if farm.has_failed[position] { "failed" } else { "gave {tonnes(@kg)} t/ha" }

  <svg class="dot" x={frame.left(farm.harvest.average)} y={frame.top(@kg)}>
    <Mark
      position={position}
      class.failed={farm.has_failed[position]}
      data-tip="{name} {@outcome} at {farm.name}, {farm.region.label}. The farm averaged {tonnes(farm.harvest.average)}."
    />
  </svg>
}

// Lines that meet at zero can be just below it at the rounded farm average.
view CrossingRing(frame: Frame, analysis: Analysis, crossing: Crossing, varieties: [Variety]) {
  live height = analysis.fits[crossing.on_poorer].line.height(analysis.span, crossing.average)

  <circle
    class="crossing"
    cx={frame.left(crossing.average)}
    cy={frame.top(max(0, @height))}
    r="7"
    data-tip="{varieties[crossing.on_richer].name} overtakes {varieties[crossing.on_poorer].name} at a farm average of {tonnes(crossing.average)} t/ha."
  />
}

view LineLabels(frame: Frame, analysis: Analysis, varieties: [Variety]) {
  live ends = analysis.fits.map(fit => frame.y.from_top(max(0, fit.line.at_richest)))

  for position, top in scale.spread_out(@ends, label_gap) key position {
    <span
      class="line-label series-{position}"
      style.left="{frame.x.from_left(analysis.span.richest)}%"
      style.top="{top}%"
    >
      {varieties[position].name}
    </span>
  }
}

// A strip under the chart that has the leader's color for each range of farms.
view LeaderBand(frame: Frame, analysis: Analysis, varieties: [Variety]) {
  <ol class="leader-band" aria-label="Which variety leads">
    for stretch in analysis.stretches key stretch.from {
      if stretch.from == stretch.to { continue }  // It would have no width.
      (from, to) = (frame.x.from_left(stretch.from), frame.x.from_left(stretch.to))
      names = names_of(varieties, stretch.leaders)
      range = "{tonnes(stretch.from)} to {tonnes(stretch.to)}"
      <li
        class="series-{stretch.leaders[0]}"
        style.left="{from}%"
        style.width="{to - from}%"
        data-tip="{names}, from {range} t/ha"
      >
        <strong>{names}</strong>
        <small><span>{range}</span></small>
      </li>
    }
  </ol>
}
