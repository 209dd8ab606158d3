import ./art/watercolor { Filters }
import ./ui/masthead { Masthead }
import ./ui/scene { Scene }

view Page() {
  <div class="page">
    <svg class="definitions" aria-hidden="true"><defs><Filters/></defs></svg>
    <Masthead/>
    <main>
      <div class="stage"><Scene/></div>
      <div class="panel"></div>
    </main>
  </div>
}
