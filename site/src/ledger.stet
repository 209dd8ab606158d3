// The markets that have been visited in this browser.
import storage
import ./rules/history
import ./rules/market { Seed }
import ./rules/squares { Square }
import ./rules/visit { Visit }

// The latest is last.
live visits = storage.slot(
  "visits",
  List<Visit>(),
  from_text: visit.parse_list,
  on.outside_change: @outside_changes += 1,
)

// This counts the times that another tab has saved something.
pub var outside_changes = 0

pub fn find(square: Square, seed: Seed) -> Visit? {
  @visits.value.last_where(it => it.is_to(square, seed) and not it.is_forgotten)
}

pub fn latest_square() -> Square { @visits.value.last()?.square else :morning }

pub fn latest_seed(square: Square) -> Seed {
  @visits.value.last_where(it => it.square == square)?.seed else 1
}

pub fn record(latest: Visit) { @visits.change(all => all = history.after(all, latest)) }

// The first market in this square that hasn't been played to its end, counting on from `first`.
pub fn first_unfinished(square: Square, first: Seed) -> Seed {
  var seed: Seed = first
  while find(square, seed)?.accused is not none { seed = market.next_seed(seed) }
  seed
}
