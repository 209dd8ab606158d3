// The picture of the market, from the ground up.
import ../art/ground { Bunting, Gates, Ground }
import ../art/queen { Pavilion, Queen }
import ../art/shapes
import ../art/skyline { Skyline, Trees }
import ../art/stall { Booth }
import ../art/wash { Findings, Wash }
import ../art/watercolor { Sheet }
import ../play
import ./waymarks { Waymarks }

const at_throne = "translate(550 252)"

pub view Scene() {
  <section class="scene" aria-label={play.square.title}>
    <Sheet>
      <Skyline square={play.square} seed={play.seed}/>
      <Ground square={play.square}/>
      <Trees square={play.square}/>
      <Bunting square={play.square}/>
      <g transform={at_throne}><Pavilion cloths={play.gossip.cloths}/></g>
    </Sheet>
    <Sheet>
      <g transform={at_throne}><Queen finest={play.gossip.finest()} mood={:serene}/></g>
    </Sheet>
    for index, exit in play.exits key index {
      <div class="dried" class.faded={(play.spotlight else index) != index}>
        <Sheet><Wash exit={exit} index={index}/></Sheet>
      </div>
    }
    <Sheet>
      <Gates square={play.square}/>
      for i in 0..play.stall_count {
        <g id="stall-{i}" transform={shapes.moved_to(play.square.plan().center_of(i))}>
          <Booth square={play.square} stall={i}/>
          <Findings stall={i} exits={play.exits}/>
        </g>
      }
    </Sheet>
    if play.can_trace { <Waymarks/> }
  </section>
}
