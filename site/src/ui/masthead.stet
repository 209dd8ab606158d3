// The title, and the choice of market.
import icons { Icon }
import ../address
import ../ledger
import ../play
import ../rules/market { Seed }
import ../rules/market_name { MarketName }
import ../rules/squares { Square }
import ../sound { SoundSwitch }
import ./help { Help }

pub view Masthead() {
  <header>
    <h1>"The Grand " <em>"Walk Away"</em></h1>
    <nav class="segmented" aria-label="Squares">
      for square in Square.all {
        <button
          aria-pressed={square == play.square}
          on.click={if square != play.square { address.go_to(ledger.last_market_in(square)) }}
        >
          {square.label}
        </button>
      }
    </nav>
    <MarketNumber key={play.name}/>
    <div class="tools"><SoundSwitch/><Help/></div>
  </header>
}

view MarketNumber() {
  var typed: Seed? = play.seed

  <form on.submit={if @typed is some(seed) { address.go_to(MarketName { ..play.name, seed }) }}>
    <label>
      "No." <input aria-label="Market number" inputmode="numeric" required value={edit @typed}/>
    </label>
    <button
      class="icon"
      aria-label="Go to this market"
      title="Go to this market"
      disabled={@typed == play.seed}
    >
      <Icon name={icons.arrow_right}/>
    </button>
  </form>
}
