// How the haggling ended.
import browser
import widgets/toasts
import ../address
import ../art/cloth { CutFrom }
import ../ledger
import ../names
import ../play
import ../rules/deduction { twin }
import ../rules/inquiry
import ../rules/plan { Stall }
import ../rules/reasons { Spot }
import ../rules/squares { Square }
import ../zuzu
import ./asking { Quoted }

pub view Verdict(accused: Stall) {
  live is_won = play.current.is_won()
  live suspects = deduction.suspects(play.gossip, play.exits)

  <section class="verdict" tabindex="-1" autofocus>
    <svg viewBox="0 0 240 66" aria-hidden="true">
      <CutFrom print={play.gossip.finest()}>
        <path d="M-2 -2H242V56Q210 70 180 60T120 60T60 60T-2 58Z"/>
      </CutFrom>
    </svg>
    <h2 id="verdict-heading">
      if @is_won { "She salutes you as an equal" } else { "She keeps her crown" }
    </h2>
    <p class="price">
      if @is_won { <del>{play.current.market.price.with_commas()}</del> " " }
      <strong>"{play.current.price().with_commas()} francs"</strong>
    </p>
    <p class="whereabouts">{whereabouts(accused)}</p>
    <p class="reasoning">{reasoning(accused, @suspects)}</p>
    if not @suspects.has(accused) { <Evidence accused={accused}/> }
    if @suspects != [accused] {
      <p class="suspects">"{names.rivals_in(@suspects, "or")} could still have had the twin."</p>
    }
    <WhatNext/>
  </section>
}

view Evidence(accused: Stall) {
  live answered = inquiry.answer(play.gossip, play.exits, twin, accused)
  live words = zuzu.words(@answered, Spot { bolt: twin, stall: accused }, play.gossip, play.exits)

  <p class="evidence"><Quoted words={@words}/></p>
}

view WhatNext() {
  // Only a win leads on to a harder square.
  live harder = if play.current.is_won() { Square.all.get(Int(play.square) + 1) } else { none }

  <div class="onward">
    if @harder is some(square) {
      <button class="primary" on.click={visit_next(square)}>
        "On to the {square.name} market"
      </button>
    }
    <button class.primary={@harder is none} on.click={visit_next(play.square)}>
      "Another {play.square.name} market"
    </button>
    <div>
      <button class="link" on.click={play.wash()}>"Wash the square and replay"</button>
      <button class="link" on.click={await copy_link()}>"Dare a friend"</button>
    </div>
  </div>
}

fn visit_next(square: Square) {
  first = if square == play.square { play.name.next() } else { ledger.last_market_in(square) }
  address.go_to(ledger.first_unfinished(first))
}

fn copy_link() {
  if await Clipboard.write(window.location.href) {
    toasts.show("The link to this market is copied. It doesn’t show your answer.")
  } else {
    toasts.show(
      "The link couldn’t be copied, but this page’s address leads to the same market.",
      kind: :error,
    )
  }
}

fn whereabouts(accused: Stall) -> Text {
  bolts = play.unveiled else panic("the verdict comes after the stride")
  owner = bolts.find(play.gossip.finest()) else panic("every market has a twin")
  found = "The twin was under {names.rival(owner)}’s counter."
  if owner == accused {
    found
  } else {
    "{names.rival(accused)} had only {bolts[accused].name()}. {found}"
  }
}

fn reasoning(accused: Stall, suspects: [Stall]) -> Text {
  if not suspects.has(accused) {
    return "What you’d heard had already ruled {names.rival(accused)} out."
  }

  if suspects.size == 1 {
    return "You left nothing to luck, and used {play.exits.size} of your {play.square.exits_allowed} exits."
  }

  guess = if play.current.is_won() { "a lucky guess" } else { "a fair guess" }
  "It was {guess}, since {suspects.size} stalls could still have had it."
}
