// What you and the queen say to each other.
import ../lines
import ../names
import ../play
import ../rules/plan { Stall }
import ../tab/draft
import ../walk

// This picks which of each kind of line is said, from only what the player knows. Each exit takes
// the next, so none repeats in a game. A game has at most 5 exits, so the next market goes on from
// where this one could end. The square's 2 and the last 1 only vary where a market starts.
live turn = 5 * play.seed + 2 * Int(play.square) + play.current.exits.size + 1

pub view Speech() {
  <div class="speech" aria-live="polite">
    if play.current.accused is some(stall) {
      <LastWords stall={stall}/>
    } else if walk.is_under_way {
      <Yours words={lines.outrage(draft.held, @turn)}/>
    } else if play.exits.last() is some(exit) {
      if exit.cry_gap() is some(gap) {
        <Hers shout={lines.shout(@turn)} words={lines.protest(gap, @turn)}/>
      } else {
        <p class="bubble aside">{lines.indifference(@turn)}</p>
      }
    } else {
      <Hers words={lines.greeting(play.gossip.finest(), @turn)}/>
    }
  </div>
}

view LastWords(stall: Stall) {
  if walk.is_under_way {
    <Yours words={lines.challenge(stall)}/>
  } else if play.current.is_won() {
    <Hers shout="Half price!" words={lines.salute(stall, @turn)}/>
  } else if play.unveiled is some(bolts) {
    <Hers words={lines.gloat(stall, bolts[stall], @turn)}/>
  }
}

view Yours(words: Str) { <p class="bubble yours"><cite>"You"</cite>{words}</p> }

view Hers(words: Str, shout: Str = "") {
  <p class="bubble hers">
    <cite>{names.queen}</cite>
    if not shout.is_empty() { <strong>{shout}</strong> }
    <span>{words}</span>
  </p>
}
