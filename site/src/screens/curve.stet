// Plots one form's guesses against the truth, with the curve that was fitted to them.
import ../answers { Answer }
import ../perception { Eye }

// Both axes run from 0 to 100, at this many units to a point. Up is negative in SVG.
const scale = 2.4
const side = 100.0 * scale

pub view Curve(eye: Eye, answers: List<Answer>) {
  live points = List.filled_by(
    101,
    percent => "{(scale * F64(percent)).to_fixed(1)},{(-scale * eye.sees(percent)).to_fixed(1)}",
  )

  <svg
    class="curve"
    viewBox="-58 -252 320 298"
    role="img"
    aria-label="Your guesses against the true ratios"
  >
    <rect class="frame" y={-side} width={side} height={side}/>
    for tick in [0, 50, 100] {
      <text x={scale * F64(tick)} y="17">"{tick}%"</text>
      <text class="side" x="-6" y={4.0 - scale * F64(tick)}>"{tick}%"</text>
    }
    <text x={side / 2.0} y="38">"The truth"</text>
    <text transform="translate(-44 {-side / 2.0}) rotate(-90)">"Your guess"</text>
    <text class="aside" x={side - 32.0} y="-10">"too low"</text>
    <text class="aside" x="34" y={20.0 - side}>"too high"</text>
    <line class="perfect" x2={side} y2={-side}/>
    <polyline class="fitted" points={@points.join(" ")}/>
    for answer in answers key answer.position {
      <circle cx={scale * F64(answer.question.ratio)} cy={-scale * F64(answer.guess)} r="5"/>
    }
  </svg>
}
