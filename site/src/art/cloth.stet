// The wax prints.
import ../rules/prints { Motif, Print }

// Each motif fits a circle of radius 11. Its body is left undyed, and its lines are drawn on top.
table body(motif: Motif) -> Str {
  :swallows => "M6-7Q7-5 4-2C9 0 10 4 7 10Q6 4 1 2L-3 11L-3 3L-11 3L-2-1Q-4-6-10-7C-4-10 0-9 2-4Q4-7 6-7Z"
  :suns     => "M0-11l2 5l4.5-3l-1 5.3l5 .3l-4 3.4l4 3.4l-5 .3l1 5.3l-4.5-3l-2 5l-2-5l-4.5 3l1-5.3l-5-.3l4-3.4l-4-3.4l5-.3l-1-5.3l4.5 3Z"
  :fans     => "M0 9L-11-2Q-7-9 0-9Q7-9 11-2Z"
  :fish     => "M-11 0Q-3-11 5-2L11-6Q9 0 11 6L5 2Q-3 11-11 0Z"
  :cowries  => "M0-11C7-9 10 9 0 11C-10 9-7-9 0-11Z"
  :keys     => "M-2 0A5.6 5.6 0 1 1 2 0V3H6V6H2V8H6V11H-2Z"
  :ripples  => "M-10-8q5-4 10 0t10 0v4q-5 4-10 0t-10 0ZM-10-2q5-4 10 0t10 0v4q-5 4-10 0t-10 0ZM-10 4q5-4 10 0t10 0v4q-5 4-10 0t-10 0Z"
}

table lines(motif: Motif) -> Str {
  :swallows => "M3-3L-1 1"
  :suns     => "M-3 0a3 3 0 1 0 6 0a3 3 0 1 0-6 0"
  :fans     => "M0 7L-6-5M0 7V-7M0 7L6-5M-5 2Q0-2 5 2"
  :fish     => "M-7-1h.3M-4-3.5q2 3.5 0 7M-1-3q2 3 0 6"
  :cowries  => "M0-8V8M-2-4h4M-2.5-1h5M-2.5 2h5M-2 5h4"
  :keys     => "M-2-5.3a2 2 0 1 0 4 0a2 2 0 1 0-4 0"
  :ripples  => ""
}

pub view Emblem(motif: Motif) {
  <path class="wax" d={body(motif)}/>
  <path class="lines" d={lines(motif)}/>
}

// Fills the shapes inside it with a print. The page has to draw that print's `Pattern` too.
pub view CutFrom(print: Print, children: view()) {
  <g class="hem" fill="url(#print-{Int(print.dye)}-{Int(print.motif)})">children()</g>
}

pub view Pattern(print: Print) {
  <pattern
    id="print-{Int(print.dye)}-{Int(print.motif)}"
    class="dye-{print.dye.name}"
    width="48"
    height="48"
    patternUnits="userSpaceOnUse"
  >
    <rect class="dyed" width="48" height="48"/>
    <path class="deep" d="M36 1L47 12L36 23L25 12ZM12 25L23 36L12 47L1 36Z"/>
    <path class="crackle" d="M0 21l9 4l13-3l9 6l17-7M27 0l-4 11l3 12l-4 13l5 12"/>
    <path class="dots" d="M36 7h0M41 12h0M36 17h0M31 12h0M12 31h0M17 36h0M12 41h0M7 36h0"/>
    <g transform="translate(12 12)"><Emblem motif={print.motif}/></g>
    <g transform="translate(36 36) scale(-1 1)"><Emblem motif={print.motif}/></g>
  </pattern>
}

// A single motif on its color, which can be read at a small size.
pub view Tile(print: Print) {
  <g class="dye-{print.dye.name}">
    <rect class="dyed" x="-14" y="-14" width="28" height="28" rx="5"/>
    <Emblem motif={print.motif}/>
  </g>
}

// A tile for use outside the picture.
pub view Swatch(print: Print) {
  <svg class="swatch" viewBox="-14 -14 28 28" role="img" aria-label={print.name()}>
    <Tile print={print}/>
  </svg>
}
