// Chalking stalls out, asking about them, and choosing the one to stride to.
import ../art/shapes
import ../names
import ../play
import ../rules/deduction { twin }
import ../rules/plan { Stall }

// What a tap on a stall does.
type Tap = chalk | suspect | ask

live tap: Tap = if play.is_asking { :ask } else if play.is_choosing { :suspect } else { :chalk }

pub view StallButtons() {
  <div class="stall-buttons" class.choosing={@tap != :chalk} role="group" aria-label="Stalls">
    // Stet drops the rest of a double click or tap if the first half has put another control in its
    // place. So a stall has a new button for each thing that a tap does.
    for stall in 0..play.stall_count key (stall, @tap) {
      center = play.square.plan().center_of(stall)
      <button
        class="plain"
        id="stall-button-{stall}"
        style.left="{100.0 * center.x / shapes.width}%"
        style.top="{100.0 * center.y / shapes.height}%"
        aria-label="{verb()} {names.rival(stall)}"
        aria-pressed={is_pressed(stall)}
        on.click={press(stall)}
      ></button>
    }
  </div>
}

fn verb() -> Text {
  match @tap {
    :chalk if play.chosen == twin => "Chalk out"
    :chalk => "Chalk out {play.chosen_name} at"
    :suspect => "Suspect"
    :ask => "Ask about"
  }
}

fn is_pressed(stall: Stall) -> Bool? {
  match @tap {
    :chalk => play.chalked.has(play.chosen, stall)
    :suspect => play.suspect == stall
    :ask => none
  }
}

fn press(stall: Stall) {
  match @tap {
    :chalk => play.toggle_chalk(stall)
    :suspect => play.choose(stall)
    :ask => {
      play.ask_about(stall)
      Window.focus("answer")
    }
  }
}

pub view Stride() {
  <section id="stride" tabindex="-1">
    <h2>"Who hides the twin?"</h2>
    <p class="prompt" role="status">
      "Tap the stall that you suspect. You get just one stride, and a wrong one costs the full price."
    </p>
    <div class="buttons">
      <button class="primary" disabled={play.suspect is none} on.click={play.stride()}>
        "Stride to {play.suspect.map(names.rival) else "…"}"
      </button>
    </div>
    <div class="buttons">
      <button
        on.click={
          play.stop_choosing()
          Window.focus("begin-choosing")
        }
      >
        "Not yet"
      </button>
    </div>
  </section>
}
