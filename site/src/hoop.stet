// The embroidery hoop that the game is played in.
import ./board { hoop_radius, puck_radius }
import ./drawing { Pegs, Yarn }
import ./geometry { Point }
import ./thread { Thread }
import ./vector { Vector }

const width = 23_000
const view_box = "{-width / 2} {-width / 2} {width} {width}"

// Converts from widths of the hoop, measured from its top left corner, to board units.
pub fn board_spot(spot: Vector) -> Vector { (spot - Vector { x: 0.5, y: 0.5 }) * F64(width) }

// `children` are drawn on the cloth, under the thread.
pub view Hoop(thread: Thread, children: view(), ...div) {
  wraps = thread.wraps()
  pegs = thread.strand.pegs
  <BareHoop ...>
    children()
    for i, wrap in wraps key i {
      <circle class="ripple" r="600" transform="translate({pegs[wrap.peg].x} {pegs[wrap.peg].y})"/>
    }
    <Yarn pegs={pegs} points={thread.strand.points} wraps={wraps}/>
    <Pegs pegs={pegs}/>
    <Puck puck={thread.puck()} length={thread.length} laid={thread.laid}/>
  </BareHoop>
}

// The frame is a drawing of its own, so that the browser needn't repaint it as the puck moves.
pub view BareHoop(children: view(), ...div) {
  <div class="hoop" ...>
    <Frame/>
    <svg class="field" viewBox={view_box} role="img" aria-label="The board">children()</svg>
  </div>
}

view Frame() {
  <svg class="frame" viewBox={view_box} aria-hidden="true">
    <defs>
      <pattern id="linen" width="190" height="190" patternUnits="userSpaceOnUse">
        <path d="M0 48H95M143 95V190" stroke="#fff" stroke-opacity="0.055" stroke-width="56"/>
      </pattern>
      <radialGradient id="cloth" fx="0.42" fy="0.35">
        <stop offset="0" stop-color="#2c3f68"/>
        <stop offset="0.93" stop-color="#1b2848"/>
        <stop offset="1" stop-color="#0e162c"/>
      </radialGradient>
      <linearGradient id="wood" x2="1" y2="1">
        <stop offset="0" stop-color="#f0d3a0"/>
        <stop offset="0.55" stop-color="#d6a968"/>
        <stop offset="1" stop-color="#b9843f"/>
      </linearGradient>
      <radialGradient id="pearl" fx="0.32" fy="0.28">
        <stop offset="0" stop-color="#fff"/>
        <stop offset="0.7" stop-color="#efe6d2"/>
        <stop offset="1" stop-color="#b9ab8c"/>
      </radialGradient>
    </defs>
    <g class="clasp">
      <rect x="-1100" y="-11170" width="2500" height="170" rx="60"/>
      <rect x="-700" y="-11380" width="480" height="800" rx="110"/>
      <rect x="220" y="-11380" width="480" height="800" rx="110"/>
      <rect x="1250" y="-11400" width="420" height="630" rx="130"/>
    </g>
    <circle class="ring" r={hoop_radius + 720} fill="url(#wood)"/>
    <circle class="ring" r={hoop_radius + 330} fill="none"/>
    <path class="ring" d="M0 -10330V-10720"/>
    <circle r={hoop_radius} fill="url(#cloth)"/>
    <circle r={hoop_radius} fill="url(#linen)"/>
  </svg>
}

// The puck is a bobbin, which turns and empties as its thread is let out.
pub view Puck(puck: Point, length: Int, laid: Int) {
  wound = 150 + 270 * (length - laid) / length

  <g class="puck" transform="translate({puck.x} {puck.y})">
    <circle class="shadow" cx="60" cy="110" r={puck_radius + 30}/>
    <circle class="body" r={puck_radius - 30} fill="url(#wood)"/>
    <circle class="wound" r={wound}/>
    <path d="M-110 0H110M0 -110V110" transform="rotate({laid / 12 % 360})"/>
  </g>
}
