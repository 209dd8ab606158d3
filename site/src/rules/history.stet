// What the browser remembers, which is two lists. In each, the market that was opened last is last.
//
// - `visits` has the games, as the last move left them.
// - `opened` has the names of the markets that have been opened since. They're saved apart, so that
//   opening a market can't cost a move. The next move merges them into `visits`.
import ./market_name { MarketName }
import ./squares { Square }
import ./visit { Status, Visit }

const most_played = 200
const most_wiped = 200

fn oldest_first(visits: [Visit], opened: [MarketName]) -> List<MarketName> {
  visits.map(it => it.name()) + opened
}

// Where the bare address leads.
pub fn last_market(visits: [Visit], opened: [MarketName]) -> MarketName {
  oldest_first(visits, opened).last() else MarketName { square: :morning, seed: 1 }
}

// Where a square's button leads.
pub fn last_market_in(visits: [Visit], opened: [MarketName], square: Square) -> MarketName {
  oldest_first(visits, opened).last_where(it => it.square == square)
    else MarketName { square, seed: 1 }
}

// What the last move in this market left, if that's remembered.
pub fn find(visits: [Visit], name: MarketName) -> Visit? {
  visits.last_where(it => it.name() == name and it.status() != :empty)
}

// Gives the new `opened`. A market with nothing saved matters only while it's its square's last.
pub fn after_opening(
  visits: [Visit],
  opened: [MarketName],
  latest: MarketName,
) -> List<MarketName> {
  claim result.last() == latest

  opened.filter(it => {
    it != latest and (it.square != latest.square or visits.any(saved => saved.name() == it))
  }) + [latest]
}

// Gives the new `visits`, after which `opened` starts afresh.
pub fn after_move(visits: [Visit], opened: [MarketName], latest: Visit) -> List<Visit> {
  with_latest(merged(visits, opened), latest)
}

// The visits, with those that have been opened brought to the end.
fn merged(visits: [Visit], opened: [MarketName]) -> List<Visit> {
  // No game or wipe is lost, changed or made up.
  claim is_permutation(
    result.filter(it => it.status() == :played),
    visits.filter(it => it.status() == :played),
  )
  claim is_permutation(result.filter(it => it.is_wiped), visits.filter(it => it.is_wiped))

  unsaved =
    opened.filter(it => not visits.any(saved => saved.name() == it)).map(it => Visit.empty(it))
  (visits + unsaved).sorted_by(it => opened.find(it.name()) else -1)
}

spec fn has_progress(it: Visit) -> Bool {
  it.moves.size > 0 or it.accused is not none or it.chalked.size > 0 or it.lookalike_chalk.size > 0
}

spec fn is_wipe(it: Visit) -> Bool { it.is_wiped and not has_progress(it) }

spec fn is_elsewhere(it: Visit, other: Visit) -> Bool {
  it.square != other.square or it.seed != other.seed
}

// Puts this entry last, in place of its market's old one, and keeps to the limits.
fn with_latest(visits: [Visit], latest: Visit) -> List<Visit> {
  spec others = visits.filter(it => is_elsewhere(it, latest))
  spec played = (others + [latest]).filter(has_progress)
  spec is_one_too_many = played.size > 200 and played.size > visits.count(has_progress)
  claim result.last() == latest
  claim result.filter(has_progress) == if is_one_too_many { played[1..] } else { played }

  spec wipes = (others + [latest]).filter(is_wipe)
  claim result.filter(is_wipe) == if wipes.size > 200 { wipes[1..] } else { wipes }

  // The harm would be to lose a game by wiping a market, or by saving one again as it was.
  claim if not has_progress(latest) or visits.has(latest) {
    every game in visits {
      if has_progress(game) and is_elsewhere(game, latest) { result.has(game) }
    }
  }

  var all = visits.filter(it => it.name() != latest.name()) + [latest]
  prove identical(all, others + [latest])

  // A save that somehow has more than the limit isn't cut down to it.
  room = max(most_played, visits.count(it => it.status() == :played))
  is_over = all.count(it => it.status() == :played) > room
  prove is_over == is_one_too_many
  prove if not has_progress(latest) or visits.has(latest) { not is_over }
  if is_over { forget_oldest(edit all, :played) }
  wipe_count = all.count(it => it.status() == :wiped)
  prove all.filter(is_wipe) == wipes and wipe_count == wipes.size
  if wipe_count > most_wiped { forget_oldest(edit all, :wiped) }
  worth_keeping(all)
}

// Its name stays, since it may be its square's last.
fn forget_oldest(edit visits: List<Visit>, status: Status) {
  spec games = (old visits).filter(has_progress)
  spec wipes = (old visits).filter(is_wipe)
  claim visits.filter(has_progress) == if status == :played { games[1..] } else { games }
  claim visits.filter(is_wipe) == if status == :wiped { wipes[1..] } else { wipes }
  claim if (status == :played and games.size > 1) or (status == :wiped and wipes.size > 1) {
    visits.last() == (old visits).last()
  }

  oldest = visits.find_where(it => it.status() == status) else panic("there's none to forget")
  visits[oldest] = Visit.empty(visits[oldest].name())
}

// An empty entry matters only while it's its square's last.
fn worth_keeping(visits: [Visit]) -> List<Visit> {
  claim result.filter(has_progress) == visits.filter(has_progress)
  claim result.filter(is_wipe) == visits.filter(is_wipe)
  claim result.last() == visits.last()

  var kept = List<Visit>()
  for i, it in visits {
    if it.status() != :empty or visits[i + 1..].all(later => later.square != it.square) {
      kept.push(it)
    }
  }

  kept
}
