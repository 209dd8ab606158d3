// Your niece Zuzu has heard everything that you have, and nothing more.
import ../names
import ../play
import ../tab/draft

pub view AskNiece() {
  <button disabled={not play.is_deciding} on.click={play.take_advice()}>"Ask your niece"</button>
}

pub view Whisper() {
  <div role="status">
    if draft.whisper is some(suspects) {
      <p class="whisper"><cite>"Zuzu whispers: "</cite><span>{words(suspects)}</span></p>
    }
  </div>
}

fn words(suspects: [Int]) -> Text {
  if suspects is [only] {
    return "Auntie, you’ve heard enough. It can only be {names.rival(only)}!"
  }

  standing = if suspects.size == play.stall_count {
    "It could be anyone."
  } else {
    "{suspects.size} stalls could have it, and I’ve chalked out the rest."
  }

  if play.current.exits_left() == 0 { return "{standing} You’ll have to guess, Auntie." }
  "{standing} Take the {draft.held.name()}, Auntie, and go the way I’ve drawn."
}
