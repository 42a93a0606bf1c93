// The flags that are strung from one palace to the other for an anniversary.
import ./scene { Scene }

const spire_height = 108
const sag = 18

pub view Bunting(shown: Scene) {
  (left, right) = (shown.lawn(-1) - spire_height, shown.lawn(1) - spire_height)
  middle = (left + right) / 2

  <g class="bunting" transform="translate(-5 0)">
    <path fill="none" stroke="#5f3f2c" d="M-162 {left}Q0 {middle + 2 * sag} 162 {right}"/>
    for i in -8..=8 {
      <path
        fill={if i % 2 == 0 { "#cf5538" } else { "#35599a" }}
        d="M{i * 18 - 6} {middle + (right - left) * i / 18 + sag - sag * i * i / 81 - 1}h12l-6 13z"
      />
    }
  </g>
}
