// Wren and Osric, who meet on the bridge or else sulk at either end of it.
import ./scene { Scene }

pub view Couple(shown: Scene) {
  match shown.couple {
    :absent => {}
    :together => {
      <g transform="translate(-9 261)"><Wren/></g>
      <g transform="translate(9 261)"><Osric/></g>
      <path class="heart" fill="#e8505b" d="M0 226l-8-8a5 5 0 0 1 8-6a5 5 0 0 1 8 6z"/>
    }
    :apart => {
      edge = shown.distance - 118
      <g transform="translate({-edge} {shown.lawn(-1)}) rotate(-7)"><Wren/><Huff/></g>
      <g transform="translate({edge} {shown.lawn(1)}) rotate(7)"><Osric/><Huff/></g>
    }
  }
}

view Wren() {
  <path fill="#e0662f" d="M-3-21h6l7 21h-20z"/>
  <circle fill="#5a3320" cx="-2" cy="-25" r="6"/>
  <Head/>
}

view Osric() {
  <path fill="#3f6fc4" d="M-5-21h10l3 14h-4v7h-3v-7h-2v7h-3v-7h-3z"/>
  <Head/>
}

view Head() {
  <circle fill="#e2b088" cy="-25" r="4.5"/>
  <path fill="#f7c948" d="M-4-28l-1-7 3 3 2-4 2 4 3-3-1 7z"/>
}

view Huff() {
  <path class="huff" stroke="#e8505b" stroke-width="2.2" d="M-7-40l-5-7M0-42v-9M7-40l5-7"/>
}
