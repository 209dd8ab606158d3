// A button over each stall, to chalk it out, ask about it or suspect it.
import ../art/shapes
import ../names
import ../play
import ../rules/deduction { twin }
import ../rules/plan { Stall }
import ../tab/study
import ../tab/taps

pub view StallButtons() {
  <div class="stall-buttons" class.choosing={taps.next != :chalk} role="group" aria-label="Stalls">
    // Stet drops the rest of a double click or tap if the first half has put another control in its
    // place. So a stall has a new button for each thing that a tap does.
    for stall in 0..play.stall_count key (stall, taps.next) {
      center = play.square.plan().center_of(stall)
      <button
        class="plain"
        id="stall-button-{stall}"
        style.left="{100.0 * center.x / shapes.width}%"
        style.top="{100.0 * center.y / shapes.height}%"
        aria-label="{verb()} {names.rival(stall)}"
        aria-pressed={is_pressed(stall)}
        on.click={press(stall)}
      ></button>
    }
  </div>
}

fn verb() -> Text {
  match taps.next {
    :chalk if study.bolt == twin => "Chalk out"
    :chalk => "Chalk out {study.bolt_name} at"
    :suspect => "Suspect"
    :ask => "Ask about"
  }
}

fn is_pressed(stall: Stall) -> Bool? {
  match taps.next {
    :chalk => play.chalked.has(study.bolt, stall)
    :suspect => taps.suspect == stall
    :ask => none
  }
}

fn press(stall: Stall) {
  match taps.next {
    :chalk => play.toggle_chalk(stall)
    :suspect => taps.choose(stall)
    :ask => {
      taps.stop_asking()
      study.ask_about(stall)
      Window.focus("answer")
    }
  }
}
