// The picture of the market, from the ground up.
import ../art/ground { Bunting, Gates, Ground }
import ../art/queen { Pavilion, Queen }
import ../art/shapes
import ../art/skyline { Skyline, Trees }
import ../art/stall { Booth }
import ../art/watercolor { Sheet }
import ../play
import ./waymarks { Waymarks }

const at_throne = "translate(550 252)"

pub view Scene() {
  <section class="scene" aria-label={play.square.title}>
    <Sheet>
      <Skyline square={play.square} seed={play.seed}/>
      <Ground square={play.square}/>
      <Trees square={play.square}/>
      <g transform={at_throne}><Pavilion cloths={play.gossip.cloths}/></g>
    </Sheet>
    <Sheet>
      <g transform={at_throne}><Queen finest={play.gossip.finest()} mood={:serene}/></g>
    </Sheet>
    <Sheet>
      <Bunting square={play.square}/>
      <Gates square={play.square}/>
      for i in 0..play.stall_count {
        <g transform={shapes.moved_to(play.square.plan().center_of(i))}>
          <Booth square={play.square} stall={i}/>
        </g>
      }
    </Sheet>
    <Waymarks/>
  </section>
}
