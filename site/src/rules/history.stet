// Which markets are remembered. The one that was opened most recently is last.
import ./visit { Visit }

const most_played = 200

spec fn has_progress(it: Visit) -> Bool {
  it.moves.size > 0 or it.accused is not none or it.chalked.size > 0
}

spec fn is_elsewhere(it: Visit, other: Visit) -> Bool {
  it.square != other.square or it.seed != other.seed
}

pub fn after(visits: [Visit], latest: Visit) -> List<Visit> {
  spec others = visits.filter(it => is_elsewhere(it, latest))
  spec played = (others + [latest]).filter(has_progress)
  spec is_one_too_many = played.size > 200 and played.size > visits.count(has_progress)
  claim result.last() == latest
  claim result.filter(has_progress) == if is_one_too_many { played[1..] } else { played }

  // The harm would be to lose a game by opening a market, whether that's new or already saved.
  claim if not has_progress(latest) or visits.has(latest) {
    every game in visits {
      if has_progress(game) and is_elsewhere(game, latest) { result.has(game) }
    }
  }

  var all = visits.filter(it => not it.is_to(latest.square, latest.seed))
  all.push(latest)
  if all.size > most_played { _ = all.remove(0) }
  all
}
