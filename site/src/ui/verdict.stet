// How the haggling ended.
import ../art/cloth { CutFrom }
import ../names
import ../play
import ../rules/deduction
import ../rules/plan { Stall }

pub view Verdict(accused: Stall) {
  live market = play.current.market
  live is_won = play.current.is_won()

  <section class="verdict" tabindex="-1" autofocus>
    <svg viewBox="0 0 240 66" aria-hidden="true">
      <CutFrom print={play.gossip.finest()}>
        <path d="M-2 -2H242V56Q210 70 180 60T120 60T60 60T-2 58Z"/>
      </CutFrom>
    </svg>
    <h2>
      if @is_won { "She salutes you as an equal" } else { "She keeps her crown" }
    </h2>
    <p class="price">
      if @is_won { <del>{@market.price.with_commas()}</del> " " }
      <strong>"{play.current.price().with_commas()} francs"</strong>
    </p>
    <p class="whereabouts">{whereabouts(accused)}</p>
    <p class="reasoning">{reasoning(accused)}</p>
  </section>
}

fn whereabouts(accused: Stall) -> Text {
  bolts = play.current.market.bolts
  twin = bolts.find(play.gossip.finest()) else panic("every market has a twin")
  found = "The twin was under {names.rival(twin)}’s counter."
  if twin == accused {
    found
  } else {
    "{names.rival(accused)} had only {bolts[accused].name()}. {found}"
  }
}

fn reasoning(accused: Stall) -> Text {
  suspects = deduction.suspects(play.gossip, play.exits)
  if not suspects.has(accused) {
    return "What you’d heard had already ruled {names.rival(accused)} out."
  }

  if suspects.size == 1 {
    return "You left nothing to luck, and used {play.exits.size} of your {play.square.exits_allowed} exits."
  }

  guess = if play.current.is_won() { "a lucky guess" } else { "a fair guess" }
  "It was {guess}, since {suspects.size} stalls could still have had it."
}
