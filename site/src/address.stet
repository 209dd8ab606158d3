// Each market has an address, such as #noon-12, and the page shows the one that its address names.
import router
import ./ledger
import ./play
import ./rules/market { Seed }
import ./rules/squares { Square }
import ./rules/visit

pub fn of(square: Square, seed: Seed) -> Href { "#{square.name}-{seed}" }

pub fn go_to(square: Square, seed: Seed) { router.push(of(square, seed)) }

task follow_address {
  restart on router.fragment()

  latest = ledger.latest_square()
  (square, seed) = visit.parse_name(router.fragment()) else (latest, ledger.latest_seed(latest))
  play.enter(square, seed)
  router.replace(of(square, seed))
}
