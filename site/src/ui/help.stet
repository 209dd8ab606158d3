// The rules, with this market's own prints as examples.
import icons { Icon }
import widgets/dialog
import ../art/stain { Note }
import ../art/stall { LookalikeCross }
import ../names
import ../play
import ../rules/queen { Finding }
import ../tab/draft

pub view Help() {
  var is_open = false

  <button aria-label="How to play" on.click={@is_open = true}>
    <Icon name={icons.book_open}/><span class="wide-only">"How to play"</span>
  </button>
  if @is_open {
    <dialog.Dialog aria-label="The art of leaving" on.close={@is_open = false}>
      <h2 tabindex="-1" autofocus>"The art of leaving"</h2>
      <Rules/>
      <Legend/>
      <Questions/>
      <footer><button class="primary" on.click={@is_open = false}>"To market"</button></footer>
    </dialog.Dialog>
  }
}

view Rules() {
  <p>
    "{names.queen} knows what every rival keeps under the counter. One of them has the twin of her finest print, and her nerves will tell you who."
  </p>
  <ol>
    <li>
      <strong>"Pick up any of her cloths. "</strong>
      "Her finest isn’t always the most telling, so see which bolts each one would betray."
    </li>
    <li>
      <strong>"Trace a way to a gate, and storm off. "</strong>
      "She cries out the first time that you pass between two stalls, if either hides a bolt with your cloth’s color or its motif. She never bluffs. Going round the outside of a stall tells you nothing."
    </li>
    <li>
      <strong>"Stride to the stall that you suspect. "</strong>
      "You get one try, and it doesn’t use up an exit. If you choose your exits well, you’ll never have to guess."
    </li>
  </ol>
}

view Legend() {
  <ul class="legend">
    <li>
      <Sample finding={:silence}/>
      "She was silent, so this stall has neither that color nor that motif."
    </li>
    <li>
      <Sample finding={:cry}/>"She cried out, because of this stall or the one across the avenue."
    </li>
    <li>
      <Icon name={icons.x}/>
      "Your own chalk, for the twin. Tap a stall to cross it out, and again to clear it."
    </li>
    <li>
      lookalike = play.telling_bolts[1]
      <svg viewBox="-24 -24 48 48" aria-hidden="true"><LookalikeCross print={lookalike}/></svg>
      "Your chalk for a look-alike, such as {lookalike.name()}. Choose it under “Work on a bolt”, and tap in the same way."
    </li>
  </ul>
}

view Questions() {
  <p>
    <strong>"Ask your niece why. "</strong>
    "Press “Ask about a stall”, and then a stall. Zuzu says whether it could hide the bolt that you’re working on, and shows how it could or why it can’t. She goes by your exits and never by your chalk. Asking is free, even after your stride."
  </p>
  <p>
    <strong>"Let her look your chalk over. "</strong>
    "Turn on “Check my chalk”, and Zuzu rings in red any cross at a stall where your exits show that the bolt must be. It’s free, but she knows only what you do, so a cross with no ring may still be wrong."
  </p>
}

view Sample(finding: Finding) {
  <svg viewBox="-18 -22 40 40" aria-hidden="true"><Note print={draft.held} finding={finding}/></svg>
}
