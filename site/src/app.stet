import site
import widgets/toasts
import ./art/cloth { Pattern }
import ./art/watercolor { Filters }
import ./ledger
import ./play
import ./sound { Balafon, WebAudio }
import ./tab/taps
import ./ui/asking
import ./ui/bolts { Bolts }
import ./ui/cloths { Cloths, Goal }
import ./ui/departure { Departure }
import ./ui/masthead { Masthead }
import ./ui/notebook { Notebook }
import ./ui/scene { Scene }
import ./ui/speech { Speech }
import ./ui/stride { Stride }
import ./ui/verdict { Verdict }
import ./walk

const config = site.Config { base: "./" }

// A tab may not have heard of another's latest move, and would undo it by saving the games as it
// knows them. So they're saved only when the player makes a move here.
claim never uses ledger.record except [
  play.storm_off,
  play.stride,
  play.toggle_chalk,
  play.take_advice,
  play.wash,
]

with Balafon = WebAudio {}

view Page() {
  <div class="page" on.keydown.escape={asking.back_out()}>
    <Definitions/>
    <Masthead/>
    <main>
      <Stage/>
      <div class="panel">
        match play.current.accused {
          some(stall) => if play.is_unveiled { <Verdict accused={stall}/> } else { <Goal/> }
          none => {
            <Goal/>
            <Cloths/>
            if taps.is_choosing { <Stride/> } else { <Departure/> }
          }
        }
        <Bolts/>
        <Notebook/>
      </div>
    </main>
    <toasts.ToastList/>
  </div>
}

view Stage() {
  // All of it is shown, and only as a walk begins and ends, so scrolling can't give the end away.
  task keep_in_sight {
    run while walk.beat != :waiting
    restart on walk.course, walk.is_under_way

    Window.scroll_into_view("stage")
    if play.is_unveiled { Window.scroll_into_view("verdict-heading") }
  }

  <div id="stage" class="stage"><Speech/><Scene/></div>
}

// The filters and patterns that all of the page's drawings share.
view Definitions() {
  <svg class="definitions" aria-hidden="true">
    <Filters/>
    for print in play.gossip.cloths key print.name() { <Pattern print={print}/> }
  </svg>
}
