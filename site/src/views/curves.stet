// How the uncertainty falls as each source is cut. A flat curve is a source that isn't worth it.
import ../advice { Prospect }
import ../rules/combine { Combination }
import ../rules/cut { Cut, every_cut }
import ../rules/lever { Lever }
import ../selection
import ../state
import ../trial
import ../wording
import ./swatch { tone_of }

const width = 400.0
const height = 120.0
const margin = 10.0

// The range of the vertical axis, in decibels.
data Scale { low: F64, high: F64 }

fn x_of(cut: Cut) -> F64 { margin + (width - 2.0 * margin) * F64(cut) / 100.0 }

fn Scale.y_of(self, decibels: F64) -> F64 {
  part = if @high > @low { (decibels - @low) / (@high - @low) } else { 0.5 }
  (height - margin - (height - 2.0 * margin) * part).round_to(1)
}

fn unrounded(combination: Combination, lever: Lever, cut: Cut) -> F64 {
  lever.square(combination, cut).to_float().sqrt() / 1e6
}

// With a fixed k a curve is smooth. With 95% it may jump at any percent.
fn cuts_drawn(combination: Combination) -> List<Cut> {
  every_cut.filter(cut => combination.method == :worked_out or cut % 4 == 0)
}

fn scale_for(curves: [List<F64>], target: F64) -> Scale {
  var scale = Scale { low: target, high: target }
  for curve in curves {
    for point in curve {
      scale = Scale { low: min(scale.low, point), high: max(scale.high, point) }
    }
  }

  scale
}

fn points(cuts: [Cut], curve: [F64], scale: Scale) -> Text {
  List.filled_by(curve.size, i => "{x_of(cuts[i]).to_fixed(1)},{scale.y_of(curve[i])}").join(" ")
}

pub view Curves(chosen: Prospect) {
  live target = F64(state.budget.target)
  live cuts = cuts_drawn(selection.current)
  live curves =
    trial.prospects.map(it => @cuts.map(cut => unrounded(selection.current, it.lever, cut)))
  live scale = scale_for(@curves, @target)
  live target_y = @scale.y_of(@target)

  <svg viewBox="0 0 {width} {height}" role="img" aria-label="The uncertainty as each source is cut">
    <rect
      class="within"
      x={margin}
      y={@target_y}
      width={width - 2.0 * margin}
      height={height - @target_y}
    />
    <line class="goal" x1={margin} x2={width - margin} y1={@target_y} y2={@target_y}/>
    for i, prospect in trial.prospects key prospect.id() {
      <polyline
        class="tone-{tone_of(prospect.id())}"
        class.chosen={prospect.id() == chosen.id()}
        points={points(@cuts, @curves[i], @scale)}
      />
    }
    <text
      x={margin + 4.0}
      y={if @target_y > height - 20.0 { @target_y - 5.0 } else { @target_y + 14.0 }}
    >
      "Target {wording.plain(state.budget.target)} dB"
    </text>
    <circle
      class="tone-{tone_of(chosen.id())}"
      cx={x_of(trial.cut)}
      cy={@scale.y_of(unrounded(selection.current, chosen.lever, trial.cut))}
      r="5.5"
    />
  </svg>
}
