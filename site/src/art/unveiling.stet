// At the end, every rival brings her bolt out from under the counter.
import ../rules/prints { Print }
import ./cloth { CutFrom, Tile }
import ./shapes

pub view Bolt(print: Print, is_twin: Bool, is_telling: Bool) {
  <g class="bolt" data-print={print.name()}>
    if is_twin {
      <path class="radiance" transform="translate(0 -40) scale(1 0.6)" d={shapes.burst(84.0)}/>
      <CutFrom print={print}>
        <path d="M-50 -62Q0 -52 50 -62Q46 -28 54 4Q28 16 0 8T-54 4Q-46 -28 -50 -62Z"/>
      </CutFrom>
    } else {
      <g transform="translate(28 -14) rotate(8) scale({if is_telling { 1.8 } else { 1.2 }})">
        <Tile print={print}/>
      </g>
    }
  </g>
}

// Scraps of her cloths rain over the square.
pub view Confetti(cloths: List<Print>) {
  for i in 0..44 {
    <g transform="translate({30 + i * 397 % 1040} 0)">
      <g
        class="scrap"
        style.animation-delay="{i * 173 % 1800}ms"
        style.animation-duration="{2400 + i * 311 % 1500}ms"
      >
        <Tile print={cloths[i % cloths.size]}/>
      </g>
    </g>
  }
}
