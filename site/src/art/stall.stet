// A rival's stall, drawn about its own center.
import ../names
import ../rules/plan { Stall }
import ../rules/prints { Print }
import ../rules/squares { Square }
import ./cloth { Emblem }

pub view Booth(square: Square, stall: Stall) {
  <g class="booth canvas-{stall * 3 % 5} skin-{stall % 3}">
    <g filter="url(#dry)">
      <ellipse class="shadow" cx="5" cy="36" rx="60" ry="9"/>
      <Roof square={square}/>
    </g>
    <g transform="translate({stall % 3 * 14 - 14} 0) scale({1 - stall % 2 * 2} 1)"><Seller/></g>
    <path class="counter" d="M-50 10H50L52 37H-52Z"/>
    <path class="plank" d="M-54 9H54"/>
    <text class="name" y="31">{names.rival(stall)}</text>
  </g>
}

view Roof(square: Square) {
  <path class="poles" d="M-46 10V-36M46 10V-36"/>
  match square {
    :morning => {
      <path
        class="thatch"
        d="M0 -72Q22 -50 60 -38l-9 5l-8 -4l-9 5l-9 -4l-8 4l-9 -4l-8 4l-8 -4l-9 4l-8 -4l-9 4l-9 -5l-8 4l-9 -5Q-22 -50 0 -72Z"
      />
      <path
        class="straws"
        d="M-5 -62L-36 -41M-2 -60L-18 -40M0 -58V-41M2 -60L18 -40M5 -62L36 -41M0 -72l-4 -6M0 -72l4 -7"
      />
      <path class="canvas" d="M-17 -57Q0 -52 17 -57l8 5Q0 -45 -25 -52Z"/>
    }
    :noon => {
      <path
        class="canvas"
        d="M-46 -63H46L60 -41q-12 11 -24 0q-12 11 -24 0q-12 11 -24 0q-12 11 -24 0q-12 11 -24 0Z"
      />
      <path class="stripes" d="M-28 -62H-9L-12 -41q-12 10 -24 0ZM28 -62H9L12 -41q12 10 24 0Z"/>
    }
    :dusk => {
      <path
        class="canvas"
        d="M0 -80C8 -58 50 -66 60 -41q-12 11 -24 0q-12 11 -24 0q-12 11 -24 0q-12 11 -24 0q-12 11 -24 0C-50 -66 -8 -58 0 -80Z"
      />
      <path
        class="stripes"
        d="M0 -76Q-10 -56 -12 -41q-12 10 -24 0C-30 -60 -8 -58 0 -76Q10 -56 12 -41q12 10 24 0C30 -60 8 -58 0 -76Z"
      />
      for x in [-57, 57] {
        <circle class="glow" cx={x} cy="-24" r="14"/>
        <path class="lantern" d="M{x} -39v7c8 2 8 14 0 16c-8 -2 -8 -14 0 -16"/>
      }
    }
  }
}

view Seller() {
  <path class="canvas" d="M-21 10Q-20 -5 -5 -6H5Q20 -5 21 10Z"/>
  <path class="skin" d="M-7 -6Q0 4 7 -6Z"/>
  <ellipse class="skin" cy="-14" rx="9" ry="10"/>
  <path class="wrap" d="M-10 -15Q-15 -30 -3 -31L4 -30L11 -36L16 -28L10 -25L10 -16Q1 -23 -10 -15Z"/>
  <path class="features" d="M-4 -14h1M3 -14h1M-2 -9q2 1.5 4 0"/>
}

pub view ChalkCross(is_ringed: Bool) {
  <g class="chalk">
    <rect x="-62" y="-70" width="124" height="110" rx="26"/>
    <path d="M-34 -56Q-4 -30 34 2M32 -58Q0 -24 -32 3"/>
    if is_ringed { <g transform="translate(0 -27.5)"><Ring/></g> }
  </g>
}

const arms = "M-17 -17L17 17M17 -17L-17 17"

// A note of a silence is a square with one stroke over it, so this is round, with two behind it.
pub view LookalikeCross(print: Print, is_ringed: Bool = false) {
  <g class="lookalike dye-{print.dye.name}" data-print={print.name()}>
    <path class="dust" d={arms}/>
    <path class="arms" d={arms}/>
    if is_ringed { <Ring/> }
    <circle r="13.5"/>
    <Emblem motif={print.motif}/>
  </g>
}

// Its pale edges set it apart from a scarlet cross, and from a red roof.
view Ring() {
  <g class="ring"><circle class="edges" r="25"/><circle class="red" r="25"/></g>
}

pub view AskedMark() {
  <g class="asked">
    <rect x="-70" y="-76" width="140" height="148" rx="34"/>
    <circle cy="-70" r="15"/>
    <text y="-62">"?"</text>
  </g>
}
