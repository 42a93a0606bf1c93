// The weather, in a layer behind the islands and a layer in front of them.
import ../rules/incident { Weather }

pub view WeatherBehind(kind: Weather) {
  match kind {
    :thunder => <Thunderheads/>
    :lanterns => <Stars/>
    :fireworks => <g><Stars/><Fireworks/></g>
    else => {}
  }
}

pub view WeatherInFront(kind: Weather) {
  match kind {
    :thunder => <Scattered count={60}><path class="rain" d="M0 0l-8 26"/></Scattered>
    :blizzard => <Scattered count={80}><circle class="snow" r="3.5"/></Scattered>
    :gale => <Scattered count={16}><path class="gust" d="M-70 0q35-10 70-2t46-6-14-12"/></Scattered>
    :fog => <Scattered count={14}>
      <rect class="mist" x="-170" width="340" height="40" rx="20"/>
    </Scattered>
    :drought => <Scattered count={40}><circle class="dust" r="2"/></Scattered>
    :lanterns => <Scattered count={18}><Lantern/></Scattered>
    :fair | :fireworks => {}
  }
}

// Strews copies over the sky, each with its own size and its own place in the animation.
view Scattered(count: Int, children: view()) {
  for i in 0..count {
    <g
      transform="translate({i * 679 % 900 - 450} {(i * 251 + i * i * 7) % 440}) scale({0.6 + 0.15 * F64(i % 5)})"
      style.animation-delay="{i * -370}ms"
    >
      children()
    </g>
  }
}

view Stars() {
  <g transform="translate(37 -90)">
    <Scattered count={50}><circle class="star" r="1.4"/></Scattered>
  </g>
}

view Lantern() {
  <g class="lantern">
    <circle r="14" opacity="0.2"/>
    <path d="M-4 8l-3-13q7-6 14 0l-3 13z"/>
  </g>
}

view Thunderheads() {
  <path class="bolt" d="M52 20l-38 84 24-4-30 84 66-108-26 4 32-60z"/>
  for i in -8..=8 {
    <ellipse class="thunderhead" cx={i * 84} rx="74" ry={40 + (i * 3).floor_mod(4) * 11}/>
  }
}

view Fireworks() {
  for i in 0..5 {
    <g
      transform="translate({i * 160 - 320} {110 - i % 2 * 50})"
      stroke="hsl({i * 67 + 350} 95% 76%)"
    >
      <g class="burst" style.animation-delay="{i * -1100}ms">
        for spoke in 0..16 {
          <path transform="rotate({F64(spoke) * 22.5})" d="M0 14v16m0 8v6"/>
        }
      </g>
    </g>
  }
}
