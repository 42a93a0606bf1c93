// The envoy, whose face shows how near a proposal came.
import ../rules/envoy { Reaction }

// `tilt` turns her head and `frown` her brows, in degrees. `smile` bends her mouth down in the
// middle.
data Face { tilt: Int = 0, frown: Int = 0, eye_height: Int = 3, smile: Int = 0, blush: F64 = 0.25 }

fn face(reaction: Reaction?) -> Face {
  match reaction {
    none => Face { smile: 4 }
    some(:eager) => Face { tilt: -6, frown: -12, eye_height: 4, smile: 12, blush: 0.5 }
    some(:grudging) => Face { tilt: -3, frown: -20, eye_height: 1, smile: 2 }
    some(:tempted) => Face { tilt: 8, frown: -16, eye_height: 4, smile: -2 }
    some(:cool) => Face { frown: 8, eye_height: 2, smile: -4, blush: 0.1 }
    some(:affronted) => Face { tilt: 5, frown: 26, eye_height: 5, smile: -10, blush: 0.8 }
  }
}

pub view Portrait(reaction: Reaction?) {
  live look = face(reaction)

  <svg class="portrait" viewBox="-55 -75 110 140" role="img" aria-label="The envoy of Brume">
    <path fill="#24427c" d="M-52 66q4-32 52-34 48 2 52 34z"/>
    <path fill="#e3b04b" d="M-30 38l8-3 44 31h-13z"/>
    for i in -3..=3 { <circle class="ruff" cx={i * 9} cy={36 - i * i} r="8"/> }
    <g class="moving" style.rotate="{@look.tilt}deg">
      for x in [-25, 25] { <circle fill="#d9dde6" cx={x} cy="-8" r="12"/> }
      <ellipse fill="#c98f68" rx="25" ry="30"/>
      <Features look={@look}/>
      <path fill="#f4f7fb" d="M8-42q4-28 34-26-4 22-34 26z"/>
      <path fill="#24427c" d="M-40-22q14-6 18-24 22-10 44 0 4 18 18 24-40 4-80 0z"/>
      <path fill="#e3b04b" d="M-27-33h54l4 5h-62z"/>
    </g>
  </svg>
}

view Features(look: Face) {
  for side in [-1, 1] {
    <g transform="scale({side} 1)">
      <circle class="moving" fill="#d2453a" cx="15" cy="10" r="6" opacity={look.blush}/>
      <ellipse fill="#2b1d16" cx="10" cy="-2" rx="3" ry={look.eye_height}/>
      <g transform="translate(10 -12)">
        <path class="brow moving" d="M-5 0q5-3 11 0" style.rotate="{-look.frown}deg"/>
      </g>
    </g>
  }
  <path class="nose" d="M0 0l-4 9h5"/>
  <path class="mouth moving" d="M-8 {18 - look.smile / 4}q8 {look.smile} 16 0"/>
  <path class="monocle" d="M18-2a8 8 0 1 0 0 1q8 20 2 34"/>
}
