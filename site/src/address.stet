// Each market has an address, such as #noon-12, and the page shows the one that its address names.
import router
import widgets/toasts
import ./ledger
import ./play
import ./rules/market { Seed }
import ./rules/squares { Square }
import ./rules/visit

pub fn of(square: Square, seed: Seed) -> Href { "#{square.name}-{seed}" }

pub fn go_to(square: Square, seed: Seed) { router.push(of(square, seed)) }

task follow_address {
  restart on router.fragment()

  named = visit.parse_name(router.fragment())
  if named is none and not router.fragment().is_empty() {
    report_bad_link()
  } else if router.arrival != :replaced {
    report_bad_link.stop()
  }

  latest = ledger.latest_square()
  (square, seed) = named else (latest, ledger.latest_seed(latest))
  play.enter(square, seed)
  router.replace(of(square, seed))
}

// The message outlasts the correction of the address, but mustn't stay to be read of a later link.
// A toast with a button goes when its action is stopped.
action report_bad_link() {
  restart if running

  _ = await toasts.show_with_button("That link names no market.", "OK", kind: :warning)
}
