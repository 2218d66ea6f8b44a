// A fork and a knife, laid on each side of the napkin where the window has room.
import ./cloth { side }

const fork = "M-30 0h7l3 105h8l2 -105h6l2 105h4l2 -105h6l2 105h8l3 -105h7l3 125q0 35 -18 55"
  + "q-7 8 -7 30v130q16 190 15 250q-2 40 -23 40t-23 -40q-1 -60 15 -250v-130q0 -22 -7 -30"
  + "q-18 -20 -18 -55Z"

const knife = "M14 0q6 0 6 14v330q4 10 0 20q6 170 4 250q-2 36 -20 36t-20 -36q0 -80 10 -250"
  + "q-4 -10 0 -20v-22q-20 -8 -20 -50v-130q2 -130 40 -142Z"

pub view Cutlery() {
  <g class="cutlery" aria-hidden="true" fill="url(#silver)">
    <linearGradient id="silver">
      <stop offset="0" stop-color="#7d8c88"/>
      <stop offset="0.38" stop-color="#eef2ee"/>
      <stop offset="0.62" stop-color="#a5b1ac"/>
      <stop offset="1" stop-color="#5f706b"/>
    </linearGradient>
    <Piece outline={fork} x={-104} y={190}/>
    <Piece outline={knife} x={side + 66} y={170}/>
  </g>
}

view Piece(outline: Str, x: Int, y: Int) {
  <path class="shadow" d={outline} transform="translate({x + 5} {y + 8})"/>
  <path d={outline} transform="translate({x} {y})"/>
}
