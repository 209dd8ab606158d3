// Keeps the history in this browser's storage. rules/history.stet says what its two lists mean.
import storage
import ./rules/history
import ./rules/market_name { MarketName }
import ./rules/squares { Square }
import ./rules/visit { Visit }

live visits = storage.slot(
  "visits",
  List<Visit>(),
  from_text: visit.parse_list,
  on.outside_change: @outside_changes += 1,
)

live opened = storage.slot("opened", List<MarketName>())

// This counts the times that another tab has saved a move.
pub var outside_changes = 0

// A browser may not tell a tab of what was saved while it was frozen.
task catch_up {
  loop {
    await Window.wait_for(["visibilitychange"])
    @visits.read_again()
    @opened.read_again()
  }
}

pub fn find(name: MarketName) -> Visit? { history.find(@visits.value, name) }
pub fn last_market() -> MarketName { history.last_market(@visits.value, @opened.value) }

pub fn last_market_in(square: Square) -> MarketName {
  history.last_market_in(@visits.value, @opened.value, square)
}

pub fn note_opening(name: MarketName) {
  @opened.set(history.after_opening(@visits.value, @opened.value, name))
}

pub fn record(latest: Visit) {
  since = @opened.value
  @visits.change(all => all = history.after_move(all, since, latest))
  if not @visits.has_failed { @opened.set([]) }
}

// The first market that hasn't been played to its end, counting on from `first`.
pub fn first_unfinished(first: MarketName) -> MarketName {
  var name = first
  while find(name)?.accused is not none { name = name.next() }
  name
}
