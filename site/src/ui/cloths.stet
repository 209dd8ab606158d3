// The queen's table, and what everyone knows about her rivals' stock.
import ../art/cloth { CutFrom, Swatch }
import ../play
import ../rules/prints { Print }
import ../tab/draft
import ../walk

pub view Goal() {
  <p class="goal">
    "You must have her "
    <strong>{play.gossip.finest().name()}</strong>
    " for the wedding, and she wants "
    <strong>"{play.current.market.price.with_commas()} francs"</strong>
    ". Find the rival who hides its twin, and she’ll halve that."
  </p>
}

pub view Cloths() {
  <section>
    <h2>"Pick up a cloth"</h2>
    <div class="cloths">
      for print in play.gossip.cloths key print.name() { <Cloth print={print}/> }
    </div>
    <Stock/>
  </section>
}

view Cloth(print: Print) {
  <button
    class="plain cloth"
    aria-label="Pick up {print.name()}"
    aria-pressed={print == draft.held}
    disabled={walk.is_under_way and print != draft.held}
    on.click={draft.pick_up(print)}
  >
    <svg viewBox="0 0 96 84" aria-hidden="true">
      <path class="rod" d="M2 7H94"/>
      <CutFrom print={print}>
        <path d="M9 2H87Q86 40 92 76Q78 86 62 78T32 80T4 76Q10 40 9 2Z"/>
      </CutFrom>
      <path
        class="fold"
        d="M30 3Q30 50 22 83L34 79Q34 40 30 3ZM66 3Q66 50 62 78L76 82Q70 40 66 3Z"
      />
      if print == play.gossip.finest() {
        <path class="crown" d="M35 12l-3 -17l9 7l7 -10l7 10l9 -7l-3 17Z"/>
      }
    </svg>
    <span>{print.dye.name}</span>
    <span>{print.motif.name}</span>
  </button>
}

view Stock() {
  live feared = play.gossip.stock.filter(bolt => bolt.resembles(draft.held))
  live harmless = play.gossip.stock.filter(bolt => not bolt.resembles(draft.held))

  <div class="stock">
    <p>
      "Each rival hides one bolt. She’ll cry at {draft.held.dye.name} or {draft.held.motif.name}:"
    </p>
    <ul class="feared">
      for bolt in @feared key bolt.name() {
        <li>
          <Swatch print={bolt}/>
          if bolt == play.gossip.finest() { <strong>"the twin"</strong> } else { {bolt.name()} }
        </li>
      }
    </ul>
    <div class="harmless">
      <span>"but not"</span>
      for bolt in @harmless key bolt.name() { <Swatch print={bolt}/> }
    </div>
  </div>
}
