import ./art/cloth { Pattern }
import ./art/watercolor { Filters }
import ./play
import ./ui/cloths { Cloths, Goal }
import ./ui/departure { Departure }
import ./ui/masthead { Masthead }
import ./ui/notebook { Notebook }
import ./ui/scene { Scene }
import ./ui/speech { Speech }

view Page() {
  <div class="page">
    <Definitions/>
    <Masthead/>
    <main>
      <div class="stage"><Speech/><Scene/></div>
      <div class="panel">
        <Goal/>
        <Cloths/>
        <Departure/>
        <Notebook/>
      </div>
    </main>
  </div>
}

// The filters and patterns that all of the page's drawings share.
view Definitions() {
  <svg class="definitions" aria-hidden="true">
    <Filters/>
    for print in play.gossip.cloths key print.name() { <Pattern print={print}/> }
  </svg>
}
