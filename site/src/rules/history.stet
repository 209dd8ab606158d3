// Which markets are remembered. The one that was opened most recently is last.
import ./visit { Visit }

const most_played = 200
const most_washed = 200

spec fn has_progress(it: Visit) -> Bool {
  it.moves.size > 0 or it.accused is not none or it.chalked.size > 0 or it.lookalike_chalk.size > 0
}

spec fn is_wash(it: Visit) -> Bool { it.is_washed and not has_progress(it) }

spec fn is_elsewhere(it: Visit, other: Visit) -> Bool {
  it.square != other.square or it.seed != other.seed
}

// What's remembered once a move has been made in a market.
pub fn after(visits: [Visit], latest: Visit) -> List<Visit> {
  spec others = visits.filter(it => is_elsewhere(it, latest))
  spec played = (others + [latest]).filter(has_progress)
  spec is_one_too_many = played.size > 200 and played.size > visits.count(has_progress)
  claim result.last() == latest
  claim result.filter(has_progress) == if is_one_too_many { played[1..] } else { played }

  spec washes = (others + [latest]).filter(is_wash)
  claim result.filter(is_wash) == if washes.size > 200 { washes[1..] } else { washes }

  // The harm would be to lose a game by washing a market, or by saving one again as it was.
  claim if not has_progress(latest) or visits.has(latest) {
    every game in visits {
      if has_progress(game) and is_elsewhere(game, latest) { result.has(game) }
    }
  }

  var all = visits.filter(it => it.name() != latest.name()) + [latest]
  prove identical(all, others + [latest])

  // A save that somehow has more than the limit isn't cut down to it.
  room = max(most_played, visits.count(it => it.is_played()))
  is_over = all.count(it => it.is_played()) > room
  prove is_over == is_one_too_many
  prove if not has_progress(latest) or visits.has(latest) { not is_over }
  if is_over { forget_oldest(edit all) }
  if all.count(it => it.is_washed and not it.is_played()) > most_washed {
    forget_oldest_wash(edit all)
  }

  worth_keeping(all)
}

fn forget_oldest(edit visits: List<Visit>) {
  claim visits.filter(has_progress) == (old visits).filter(has_progress)[1..]
  claim visits.filter(is_wash) == (old visits).filter(is_wash)
  claim if (old visits).count(has_progress) > 1 { visits.last() == (old visits).last() }

  oldest = visits.find_where(it => it.is_played()) else panic("no market has been played")
  visits[oldest] = Visit.empty(visits[oldest].name())
}

fn forget_oldest_wash(edit visits: List<Visit>) {
  claim visits.filter(is_wash) == (old visits).filter(is_wash)[1..]
  claim visits.filter(has_progress) == (old visits).filter(has_progress)
  claim if (old visits).count(is_wash) > 1 { visits.last() == (old visits).last() }

  oldest = visits.find_where(it => it.is_washed and not it.is_played())
    else panic("no market has been washed")
  visits[oldest].is_washed = false
}

// A market that's neither played nor washed matters only while its square's button leads to it.
fn worth_keeping(visits: [Visit]) -> List<Visit> {
  claim result.filter(has_progress) == visits.filter(has_progress)
  claim result.filter(is_wash) == visits.filter(is_wash)
  claim result.last() == visits.last()

  var kept = List<Visit>()
  for i, it in visits {
    if it.is_played() or it.is_washed or visits[i + 1..].all(later => later.square != it.square) {
      kept.push(it)
    }
  }

  kept
}
