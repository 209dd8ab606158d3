// The markets that have been visited in this browser.
import storage
import ./rules/history
import ./rules/market_name { MarketName }
import ./rules/openings
import ./rules/squares { Square }
import ./rules/visit { Visit }

// The games as of the last move, with the latest last.
live visits = storage.slot(
  "visits",
  List<Visit>(),
  from_text: visit.parse_list,
  on.outside_change: @outside_changes += 1,
)

live opened_since = storage.slot("opened", List<MarketName>())

// This counts the times that another tab has saved a move.
pub var outside_changes = 0

// A browser may not tell a tab of what was saved while it was frozen.
task catch_up {
  loop {
    await Window.wait_for(["visibilitychange"])
    @visits.read_again()
    @opened_since.read_again()
  }
}

// What the last move in this market left, if that's remembered.
pub fn find(name: MarketName) -> Visit? {
  @visits.value.last_where(it => it.name() == name and it.status() != :empty)
}

pub fn last_market() -> MarketName {
  last_market_in(@opened_since.value.last()?.square else @visits.value.last()?.square else :morning)
}

pub fn last_market_in(square: Square) -> MarketName {
  @opened_since.value.last_where(it => it.square == square)
    else @visits.value.last_where(it => it.square == square)?.name()
    else MarketName { square, seed: 1 }
}

pub fn note_opening(name: MarketName) {
  @opened_since.set(openings.after(@opened_since.value, name, @visits.value))
}

pub fn record(latest: Visit) {
  since = @opened_since.value
  @visits.change(all => all = history.after(openings.merged(since, all), latest))
  if not @visits.has_failed { @opened_since.set([]) }
}

// The first market that hasn't been played to its end, counting on from `first`.
pub fn first_unfinished(first: MarketName) -> MarketName {
  var name = first
  while find(name)?.accused is not none { name = name.next() }
  name
}
