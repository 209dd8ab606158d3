// The picture of the market, from the ground up.
import ../art/ground { Bunting, Gates, Ground }
import ../art/shapes
import ../art/stall { Booth }
import ../art/watercolor { Sheet }
import ../play

pub view Scene() {
  <section class="scene" aria-label={play.square.title}>
    <Sheet><Ground square={play.square}/></Sheet>
    <Sheet>
      <Bunting square={play.square}/>
      <Gates square={play.square}/>
      for i in 0..play.stall_count {
        <g transform={shapes.moved_to(play.square.plan().center_of(i))}>
          <Booth square={play.square} stall={i}/>
        </g>
      }
    </Sheet>
  </section>
}
