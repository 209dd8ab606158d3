// Having your niece look the chalk over.
import ../names
import ../play
import ../tab/study

pub view CheckSwitch() {
  <label>
    <input
      type="checkbox"
      role="switch"
      checked={study.is_checking}
      on.change={study.set_checking(checked)}
      on.keydown.enter={study.set_checking(not study.is_checking)}
    />
    "Check my chalk"
  </label>
}

// A screen reader is told of a change only if the status was already on the page.
pub view CheckLine() {
  <div role="status">
    if study.is_checking {
      <p class="check-line" class.warns={not study.ringed.is_empty()}>{words()}</p>
    }
  </div>
}

// A cross with no ring may still be wrong, so she never says that the chalk is right.
fn words() -> Text {
  if study.ringed.is_empty() {
    return "No cross is ringed. Zuzu knows only what you’ve heard."
  }

  places = study.ringed.map(
    cross => "{names.bolt(play.telling_bolts, cross.bolt)} at {names.rival(cross.stall)}"
  )
  "Look again at {names.series(places, "and")}."
}
