// Each market has an address, such as #noon-12, and the page shows the one that its address names.
import router
import widgets/toasts
import ./ledger
import ./play
import ./rules/market_name { MarketName }

fn of(name: MarketName) -> Href { "#{name.square.name}-{name.seed}" }

pub fn go_to(name: MarketName) { router.push(of(name)) }

task follow_address {
  restart on router.fragment()

  named = market_name.parse(router.fragment())
  if named is none and not router.fragment().is_empty() {
    report_bad_link()
  } else if router.arrival != :replaced {
    report_bad_link.stop()
  }

  name = named else ledger.last_market()
  play.enter(name)
  router.replace(of(name))
}

// The message outlasts the correction of the address, but mustn't stay to be read of a later link.
// A toast with a button goes when its action is stopped.
action report_bad_link() {
  restart if running

  _ = await toasts.show_with_button("That link names no market.", "OK", kind: :warning)
}
