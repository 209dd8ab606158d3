// The filters that make flat shapes look painted, and the sheets that they're painted on.
import ./shapes

// Filters are slow, so the picture is a stack of sheets, and one that's still isn't painted again
// when something moves on another.
pub view Sheet(children: view()) {
  <svg class="sheet" viewBox="0 0 {shapes.width} {shapes.height}" aria-hidden="true">
    children()
  </svg>
}

pub view Filters() {
  <Paint id="wet" wobble={16} thinnest={0.0} rim={4}/>
  <Paint id="dye" wobble={11} thinnest={0.2} rim={2}/>
  <Paint id="damp" wobble={6} thinnest={0.28} rim={2}/>
  <filter id="dry" color-interpolation-filters="sRGB">
    <feTurbulence type="fractalNoise" baseFrequency="0.03" numOctaves="2"/>
    <feDisplacementMap in="SourceGraphic" scale="3" xChannelSelector="R" yChannelSelector="G"/>
    <feGaussianBlur stdDeviation="0.55"/>
  </filter>
}

// Paint wanders from its outline, dries unevenly, and pools along its edge.
view Paint(id: HtmlName, wobble: Int, thinnest: F64, rim: Int) {
  <filter id={id} color-interpolation-filters="sRGB">
    <feTurbulence type="fractalNoise" baseFrequency="0.028" numOctaves="4" result="noise"/>
    <feDisplacementMap
      in="SourceGraphic"
      in2="noise"
      scale={wobble}
      xChannelSelector="R"
      yChannelSelector="G"
      result="shape"
    />
    <feTurbulence type="fractalNoise" baseFrequency="0.007 0.011" numOctaves="5" seed="7"/>
    <feColorMatrix values="0 0 0 0 0  0 0 0 0 0  0 0 0 0 0  0 0 0 0.9 {thinnest + 0.15}"/>
    <feComposite in="shape" operator="in" result="body"/>
    <feGaussianBlur in="shape" stdDeviation={rim}/>
    <feComposite in="shape" operator="out" result="edge"/>
    <feMerge><feMergeNode in="body"/><feMergeNode in="edge"/></feMerge>
  </filter>
}
