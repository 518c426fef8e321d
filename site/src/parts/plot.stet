// Draws where an essay stands on the scale. Each grade has a column that's one unit wide.
import ../rules/grades { Verdict }
import ../rules/model { Belief }
import ../rules/scale { Scale }

const height = 10.0

pub view Plot(verdict: Verdict, scale: Scale) {
  <div class="plot" class.uncertain={verdict.estimate()?.is_uncertain() == true} aria-hidden="true">
    <svg viewBox="-0.5 0 {scale.top + 1} {height}" preserveAspectRatio="none">
      for grade in 0..=scale.top { <line x1={grade} x2={grade} y2={height}/> }
      if verdict is :estimated(estimate) {
        <path d={bell(estimate.belief)}/>
        <rect
          x={F64(estimate.low) - 0.5}
          width={estimate.high - estimate.low + 1}
          y="8.5"
          height="0.6"
        />
      }
    </svg>
    if verdict is :example(grade) {
      <span class="pin" style.left="{100.0 * (F64(grade) + 0.5) / F64(scale.top + 1)}%"></span>
    }
  </div>
}

// A long scale has a label on only some of its grades.
pub view Axis(scale: Scale) {
  <div class="axis" aria-hidden="true">
    for grade in 0..=scale.top {
      <span>
        if grade % scale.top.ceil_div(10) == 0 { {scale.label(grade)} }
      </span>
    }
  </div>
}

// The outline of a bell curve, out to three deviations on each side. A vaguer belief is flatter.
fn bell(belief: Belief) -> Text {
  peak = (5.0 / belief.deviation.sqrt()).clamp(3.0, 7.5)
  var points = List<Text>()
  for step in -24..=24 {
    deviations = F64(step) / 8.0
    x = belief.mean + deviations * belief.deviation
    y = 8.5 - peak * (-deviations * deviations / 2.0).exp()
    points.push("{x.to_fixed(2)} {y.to_fixed(2)}")
  }

  "M{points.join(" L")}"
}

expect bell(Belief { mean: 6.0, deviation: 1.0 }).starts_with("M3.00 8.44 L")
expect bell(Belief { mean: 6.0, deviation: 1.0 }).contains("L6.00 3.50 L")
