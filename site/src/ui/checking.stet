// Having your niece look the chalk over.
import ../names
import ../play

pub view CheckSwitch() {
  <label>
    <input
      type="checkbox"
      role="switch"
      checked={play.is_checking}
      on.change={play.set_checking(checked)}
      on.keydown.enter={play.set_checking(not play.is_checking)}
    />
    "Check my chalk"
  </label>
}

// A screen reader is told of a change only if the status was already on the page.
pub view CheckLine() {
  <div role="status">
    if play.is_checking {
      <p class="check-line" class.warns={not play.ringed.is_empty()}>{words()}</p>
    }
  </div>
}

// A cross with no ring may still be wrong, so she never says that the chalk is right.
fn words() -> Text {
  if play.ringed.is_empty() {
    return "No cross is ringed. Zuzu knows only what you’ve heard."
  }

  places = play.ringed.map(
    cross => "{names.bolt(play.telling_bolts, cross.bolt)} at {names.rival(cross.stall)}"
  )
  "Look again at {names.series(places, "and")}."
}
