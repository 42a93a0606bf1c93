// The picture of the two islands in their sky. Its x runs outward from the middle, and the backdrop
// spills past the view box, so that it fills a frame of any shape.
import ./bunting { Bunting }
import ./couple { Couple }
import ./emblems { Crown, Moorings, RainCloud, Sail, Sun }
import ./islands { Brume, Larkmoor }
import ./scene { Scene }
import ./weather { WeatherBehind, WeatherInFront }

pub view Sky(shown: Scene, label: Str) {
  <svg class="sky sky-{shown.weather.name}" viewBox="-400 0 800 440" role="img" aria-label={label}>
    <Sun shown={shown}/>
    <WeatherBehind kind={shown.weather}/>
    <CloudSea/>
    <RainCloud shown={shown}/>
    <g class="afloat">
      <Moorings shown={shown}/>
      <Berth shown={shown} side={-1}><Larkmoor/></Berth>
      <Berth shown={shown} side={1}><Brume/></Berth>
      if shown.has_bunting { <Bunting shown={shown}/> }
      <Crown shown={shown}/>
      <Couple shown={shown}/>
    </g>
    <WeatherInFront kind={shown.weather}/>
  </svg>
}

view Berth(shown: Scene, side: Int, children: view()) {
  <g
    class="berth"
    class.shaded={shown.is_shaded(side)}
    style.translate="{side * shown.distance}px {shown.lawn(side)}px"
  >
    <Sail shown={shown} side={side}/>
    children()
  </g>
}

view CloudSea() {
  for row in 0..3 {
    <g
      class="cloud-sea"
      opacity={0.3 + 0.35 * F64(row)}
      style.animation-duration="{50 - row * 12}s"
    >
      <rect x="-1400" y={400 + row * 26} width="2800" height="600"/>
      for i in -14..=14 {
        <ellipse
          cx={i * 96 + row * 37}
          cy={408 + row * 26}
          rx="68"
          ry={22 + (i * 7 + row * 3).floor_mod(5) * 6}
        />
      }
    </g>
  }
}
