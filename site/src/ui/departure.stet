// The controls for making an exit.
import icons { Icon }
import ../play
import ../tab/draft
import ../tab/taps
import ../walk
import ./niece { AskNiece, Whisper }

pub view Departure() {
  <section tabindex="-1">
    <h2>"Choose your way out"</h2>
    <p class="prompt" role="status">{prompt()}</p>
    <RouteButtons/>
    <div class="buttons">
      <button
        id="begin-choosing"
        class.primary={play.current.exits_left() == 0}
        disabled={not play.is_deciding}
        on.click={
          taps.begin_choosing()
          Window.focus("stride")
        }
      >
        "I know who has the twin"
      </button>
      <AskNiece/>
    </div>
    <Whisper/>
  </section>
}

view RouteButtons() {
  <div class="buttons">
    <button
      id="storm-off"
      class="primary"
      disabled={not draft.path.leads_out()}
      on.click={play.storm_off()}
    >
      "An outrage! Storm off"
    </button>
    if walk.is_under_way {
      <button autofocus on.click={walk.hurry()}>"Hurry"</button>
    } else {
      <Erasers/>
    }
  </div>
}

view Erasers() {
  <div class="buttons">
    <button
      class="icon"
      aria-label="Step back"
      title="Step back"
      disabled={not draft.path.is_begun()}
      on.click={draft.step_back()}
    >
      <Icon name={icons.undo_2}/>
    </button>
    <button
      class="icon"
      aria-label="Rub out the route"
      title="Rub out the route"
      disabled={not draft.path.is_begun()}
      on.click={draft.clear_route()}
    >
      <Icon name={icons.eraser}/>
    </button>
  </div>
}

fn prompt() -> Text {
  if walk.is_under_way { return "Chin up, and don’t look back. Listen…" }
  if play.current.exits_left() == 0 {
    return "Nobody would believe another exit. It’s time to stride to the stall that you suspect."
  }

  if draft.is_blocked {
    return "Not that way. You’d have to cross your own path to get out, and you have your dignity."
  }

  if draft.path.gate() is some(gate) {
    chances = draft.path.gaps().count(gap => gap is not none)
    if chances == 0 {
      return "This way to {gate} never passes between two stalls, so you’d learn nothing."
    }

    return "This way to {gate} passes between {chances.with_noun("pair", "pairs")} of stalls."
  }

  if draft.path.is_begun() { return "Keep going until you reach one of the four gates." }
  "Tap or drag along the dots, from the queen to a gate. She can only cry out as you pass under bunting."
}
