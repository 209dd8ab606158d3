// The controls for the stride, once you think that you know who has the twin.
import ../names
import ../play
import ../tab/taps

pub view Stride() {
  <section id="stride" tabindex="-1">
    <h2>"Who hides the twin?"</h2>
    <p class="prompt" role="status">
      "Tap the stall that you suspect. You get just one stride, and a wrong one costs the full price."
    </p>
    <div class="buttons">
      <button class="primary" disabled={taps.suspect is none} on.click={play.stride()}>
        "Stride to {taps.suspect.map(names.rival) else "…"}"
      </button>
    </div>
    <div class="buttons">
      <button
        on.click={
          taps.stop_choosing()
          Window.focus("begin-choosing")
        }
      >
        "Not yet"
      </button>
    </div>
  </section>
}
