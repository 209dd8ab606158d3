// Which markets are remembered. The one that was opened most recently is last.
import ./visit { Visit }

const most_played = 200

spec fn has_progress(it: Visit) -> Bool {
  it.moves.size > 0 or it.accused is not none or it.chalked.size > 0 or it.lookalike_chalk.size > 0
}

spec fn is_elsewhere(it: Visit, other: Visit) -> Bool {
  it.square != other.square or it.seed != other.seed
}

// What's remembered once a market has been opened, or a move made in it.
pub fn after(visits: [Visit], latest: Visit) -> List<Visit> {
  spec others = visits.filter(it => is_elsewhere(it, latest))
  spec played = (others + [latest]).filter(has_progress)
  spec is_one_too_many = played.size > 200 and played.size > visits.count(has_progress)
  claim result.last() == latest
  claim result.filter(has_progress) == if is_one_too_many { played[1..] } else { played }

  // The harm would be to lose a game by opening a market, whether that's new or already saved.
  claim if not has_progress(latest) or visits.has(latest) {
    every game in visits {
      if has_progress(game) and is_elsewhere(game, latest) { result.has(game) }
    }
  }

  var all = visits.filter(it => not it.is_to(latest.square, latest.seed)) + [latest]
  prove identical(all, others + [latest])

  // A save that somehow has more than the limit isn't cut down just for being opened.
  room = max(most_played, visits.count(it => it.is_played()))
  is_over = all.count(it => it.is_played()) > room
  prove is_over == is_one_too_many
  prove if not has_progress(latest) or visits.has(latest) { not is_over }
  if is_over { forget_oldest(edit all) }
  worth_keeping(all)
}

fn forget_oldest(edit visits: List<Visit>) {
  claim visits.filter(has_progress) == (old visits).filter(has_progress)[1..]
  claim if (old visits).count(has_progress) > 1 { visits.last() == (old visits).last() }

  oldest = visits.find_where(it => it.is_played()) else panic("no market has been played")
  (square, seed) = (visits[oldest].square, visits[oldest].seed)
  visits[oldest] = Visit { square, seed, is_forgotten: true }
}

// An unplayed market matters only while its square's button leads to it.
fn worth_keeping(visits: [Visit]) -> List<Visit> {
  claim result.filter(has_progress) == visits.filter(has_progress)
  claim result.last() == visits.last()

  var kept = List<Visit>()
  for i, it in visits {
    if it.is_played() or visits[i + 1..].all(later => later.square != it.square) { kept.push(it) }
  }

  kept
}
