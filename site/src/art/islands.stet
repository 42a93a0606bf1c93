// The two islands. Each is drawn around the middle of its lawn, and is 260 wide.

pub view Larkmoor() {
  <g class="island larkmoor">
    <path class="root" d="M-92 50q-12 30 2 52t-4 34M62 70q12 24 0 42t6 26M104 30q10 20 2 40"/>
    <path
      class="rock"
      d="M-130 2l12 28 20 12 10 30 28 12 14 32 24 6 18 34 20-36 24-12 14-28 30-14 12-28 24-12 10-24z"
    />
    <path
      class="crag"
      d="M130 2l-10 24-24 12-12 28-30 14-14 28-24 12-20 36 6-62 22-28-4-34 22-30zM-70 10l12 36-2 38-14-40z"
    />
    <path class="rock" d="M-74 112l16 4-6 20-12-10zM40 138l13-3 1 12-9 9z"/>
    <path class="hill" d="M-128-2q30-34 76-24t80-4 100 28z"/>
    <Windmill/>
    <Castle/>
    for x in [-116, 66, 92] { <AppleTree x={x}/> }
    <path
      class="lawn"
      d="M-135 0q135-18 270 0q2 14-18 12q-10 14-30 4q-18 14-40 2q-22 14-46 2q-22 12-44-1q-22 12-40-3q-20 8-32-4q-22 2-20-12z"
    />
  </g>
}

view Windmill() {
  <g transform="translate(-76 -72)">
    <path class="wall" d="M-9 0h18l7 68h-32z"/>
    <path class="roof" d="M-12 2q12-26 24 0z"/>
    <path class="wood" d="M-4 68v-13q4-7 8 0v13z"/>
    <g class="sails">
      for angle in [20, 110, 200, 290] {
        <g transform="rotate({angle})">
          <path class="canvas" d="M1-9h10v-30h-10z"/>
          <path class="wood" d="M-1 0h2v-41h-2z"/>
        </g>
      }
    </g>
  </g>
}

view Castle() {
  <path class="far-wall" d="M-10-84h26v80h-26z"/>
  <path class="wall" d="M-32-58h19v16h5v-5h6v5h8v-5h6v5h7v-24h19v62h-70z"/>
  <path class="roof" d="M-15-83l18-32 18 32zM-36-57l13.5-26 13.5 26zM15-65l13.5-26 13.5 26z"/>
  <path class="wood" d="M-5-4v-18q8-13 16 0v18z"/>
  for i, (x, y) in [(-25, -46), (0, -71), (26, -53), (26, -32)] key i { <LitWindow x={x} y={y}/> }
}

view AppleTree(x: Int) {
  <g transform="translate({x} -2)">
    <path class="wood" d="M-2 0v-20h4v20z"/>
    <circle class="leaves" cy="-27" r="14"/>
    for i, (dx, dy) in [(-6, -30), (5, -33), (3, -22)] key i {
      <circle class="roof" cx={dx} cy={dy} r="2.3"/>
    }
  </g>
}

pub view Brume() {
  <g class="island brume">
    <path
      class="rock"
      d="M-130 2l6 34 18 6 4 32 22 4 4 26 22-6 8 40 22 4 12-18 14 40 18-10 6-36 22 6 8-38 24-2 6-30 24-4 20-48z"
    />
    <path
      class="crag"
      d="M130 2l-20 48-24 4-6 30-24 2-8 38-22-6-6 36-18 10 8-100 16-8 4-54zM-62 10l8 88-16-50zM-24 20l12 104-18-56z"
    />
    <path class="rock" d="M72 112l14-4 2 18-10 12zM-104 98l11 2-3 18-8-6z"/>
    <path class="hill" d="M-126-2l34-20 50-6 60 2 44-10 44 8 22 26z"/>
    <Lighthouse/>
    <Town/>
    for x in [-104, -86, 50, 114] {
      <path
        class="leaves"
        transform="translate({x} -2)"
        d="M0-46l9 17h-4l8 15h-5l6 14h-28l6-14h-5l8-15h-4z"
      />
    }
    <path
      class="lawn"
      d="M-135 0q135-18 270 0l-6 13-24 2-10 6-30-4-26 6-30-5-34 6-28-7-30 4-20-7-26-1z"
    />
    <path class="waterfall" d="M96 4q7 2 7 20v124"/>
    <path class="waterfall spray" d="M96 4q7 2 7 20v150"/>
  </g>
}

view Lighthouse() {
  <g transform="translate(80 -106)">
    <path class="beam" d="M0 0l130-20v40z"/>
    <path class="canvas" d="M-8 10h16l6 92h-28z"/>
    <path
      class="roof"
      d="M-9 28h18l1 16h-20zM-11 62h22l1.5 16h-25zM-12 7h24v4h-24zM-10-6l10-13 10 13z"
    />
    <path class="lamp" d="M-6-6h12v13h-12z"/>
  </g>
}

view Town() {
  <path class="far-wall" d="M-66-42h24v38h-24zM10-50h24v46h-24z"/>
  <path class="wall" d="M-42-66h52v62h-52z"/>
  <path
    class="roof"
    d="M-70-41l16-24 16 24zM6-49l16-26 16 26zM-45-65q0-28 26-34l3-16 3 16q26 6 26 34z"
  />
  <path class="wood" d="M-23-4v-18l7-9 7 9v18z"/>
  for i, (x, y) in [(-57, -30), (-34, -52), (-19, -52), (-4, -52), (19, -37)] key i {
    <LitWindow x={x} y={y}/>
  }
}

view LitWindow(x: Int, y: Int) {
  <path class="lamp" transform="translate({x} {y})" d="M0 9v-9q3-5 6 0v9z"/>
}
