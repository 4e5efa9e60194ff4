import ./rules/measures { Length, length_text, starting_length, weight_text }
import ./session

pub view Gauges() {
  live length = session.attempt.game.newt.length
  live weight = session.attempt.game.newt.weight()
  live jars = session.attempt.game.jars()

  <dl class="gauges">
    <div class="length"><dt>"Length"</dt><dd>{length_text(@length)}</dd></div>
    <div class="weight"><dt>"Weight"</dt><dd>{weight_text(@weight)}</dd></div>
    <div class="jars"><dt>"Jars"</dt><dd>"{@jars.whole} whole, {@jars.broken} broken"</dd></div>
  </dl>
  <CubeLaw length={@length}/>
}

// A cube that grows as he does, ruled into blocks of his first size, so that they can be counted.
view CubeLaw(length: Length) {
  live side = F64(length) / F64(starting_length)

  <figure class="cube-law">
    <svg viewBox="-3.6 -8.1 7.2 8.2" aria-hidden="true">
      <g transform="scale({min(2.0, 4.0 / @side)})">
        <path d={face(@side)} fill="#e8761f" transform="matrix(-0.866 -0.5 0 -1 0 0)"/>
        <path d={face(@side)} fill="#ff9a3d" transform="matrix(0.866 -0.5 0 -1 0 0)"/>
        <path d={face(@side)} fill="#ffd08a" transform="matrix(0.866 -0.5 -0.866 -0.5 0 {-@side})"/>
      </g>
    </svg>
    <figcaption>
      <p><b class="length">"{@side.to_fixed(2)}×"</b>" as long"</p>
      <p><b class="weight">"{@side.powi(3).to_fixed(2)}×"</b>" as heavy"</p>
      <small>"Each whole block is 100 g."</small>
    </figcaption>
  </figure>
}

// The SVG path of a square, with a rule across it at each whole number.
fn face(side: F64) -> Text {
  var path = "M0 0H{side}V{side}H0Z"
  for rule in 1..side.ceil().to_int_clamped() { path.add("M{rule} 0V{side}M0 {rule}H{side}") }
  path
}

expect face(1.5) == "M0 0H1.5V1.5H0ZM1 0V1.5M0 1H1.5"
