// The picture of the two islands in their sky. Its x runs outward from the middle, and the backdrop
// spills past the view box, so that it fills a frame of any shape.
import ./islands { Brume, Larkmoor }

pub view Sky() {
  <svg class="sky" viewBox="-400 0 800 440" role="img" aria-label="Two floating islands">
    <Sun/>
    <CloudSea/>
    <g transform="translate(-230 240)"><g class="afloat"><Larkmoor/></g></g>
    <g transform="translate(230 240)"><g class="afloat offbeat"><Brume/></g></g>
  </svg>
}

view Sun() {
  <g class="sun" transform="translate(0 60)">
    <circle r="62" opacity="0.15"/>
    <circle r="44" opacity="0.3"/>
    <circle r="29"/>
  </g>
}

view CloudSea() {
  for row in 0..3 {
    <g
      class="cloud-sea"
      opacity={0.3 + 0.35 * F64(row)}
      style.animation-duration="{50 - row * 12}s"
    >
      <rect x="-1400" y={400 + row * 26} width="2800" height="600"/>
      for i in -14..=14 {
        <ellipse
          cx={i * 96 + row * 37}
          cy={408 + row * 26}
          rx="68"
          ry={22 + (i * 7 + row * 3).floor_mod(5) * 6}
        />
      }
    </g>
  }
}
