// What you and the queen say to each other.
import ../lines
import ../names
import ../play
import ../walk

live turn = 5 * play.seed + 2 * Int(play.square) + play.current.exits.size + 1

pub view Speech() {
  <div class="speech" aria-live="polite">
    if walk.is_under_way {
      <p class="bubble yours"><cite>"You"</cite>{lines.outrage(play.held, @turn)}</p>
    } else if play.exits.last() is some(exit) {
      if exit.cry_gap() is some(gap) {
        <Hers shout={lines.shout(@turn)} words={lines.protest(gap, @turn)}/>
      } else {
        <p class="bubble aside">{lines.indifference(@turn)}</p>
      }
    } else {
      <Hers words={lines.greeting(play.gossip.finest(), @turn)}/>
    }
  </div>
}

view Hers(words: Str, shout: Str = "") {
  <p class="bubble hers">
    <cite>{names.queen}</cite>
    if not shout.is_empty() { <strong>{shout}</strong> }
    <span>{words}</span>
  </p>
}
