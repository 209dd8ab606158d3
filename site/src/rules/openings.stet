// The markets that have been opened since the last move, with the latest last. They're only names,
// and are saved apart from the games, so that opening a market can't cost a move.
import ./market_name { MarketName }
import ./visit { Visit }

// A market with nothing saved matters only while its square's button leads to it.
pub fn after(opened: [MarketName], latest: MarketName, visits: [Visit]) -> List<MarketName> {
  claim result.last() == latest

  opened.filter(it => {
    it != latest and (it.square != latest.square or visits.any(saved => saved.name() == it))
  }) + [latest]
}

// The visits, with those that have been opened brought to the end.
pub fn merged(opened: [MarketName], visits: [Visit]) -> List<Visit> {
  // No game or wipe is lost, changed or made up.
  claim is_permutation(
    result.filter(it => it.status() == :played),
    visits.filter(it => it.status() == :played),
  )
  claim is_permutation(result.filter(it => it.is_wiped), visits.filter(it => it.is_wiped))

  unsaved =
    opened.filter(it => not visits.any(saved => saved.name() == it)).map(it => Visit.empty(it))
  (visits + unsaved).sorted_by(it => opened.find(it.name()) else -1)
}
