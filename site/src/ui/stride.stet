// Chalking stalls out, and choosing the one to stride to.
import ../art/shapes
import ../names
import ../play
import ../rules/deduction { twin }

pub view StallButtons() {
  <div class="stall-buttons" class.choosing={play.is_choosing} role="group" aria-label="Stalls">
    for stall in 0..play.stall_count {
      center = play.square.plan().center_of(stall)
      <button
        class="plain"
        style.left="{100.0 * center.x / shapes.width}%"
        style.top="{100.0 * center.y / shapes.height}%"
        aria-label="{verb()} {names.rival(stall)}"
        aria-pressed={
          if play.is_choosing {
            play.suspect == stall
          } else {
            play.chalked.has(play.chosen, stall)
          }
        }
        on.click={if play.is_choosing { play.choose(stall) } else { play.toggle_chalk(stall) }}
      ></button>
    }
  </div>
}

fn verb() -> Text {
  if play.is_choosing { return "Suspect" }
  if play.chosen == twin { "Chalk out" } else { "Chalk out {play.chosen_name} at" }
}

pub view Stride() {
  <section id="stride" tabindex="-1">
    <h2>"Who hides the twin?"</h2>
    <p class="prompt" role="status">
      "Tap the stall that you suspect. You get just one stride, and a wrong one costs the full price."
    </p>
    <div class="buttons">
      <button class="primary" disabled={play.suspect is none} on.click={play.stride()}>
        "Stride to {play.suspect.map(names.rival) else "…"}"
      </button>
    </div>
    <div class="buttons">
      <button
        on.click={
          play.stop_choosing()
          Window.focus("begin-choosing")
        }
      >
        "Not yet"
      </button>
    </div>
  </section>
}
