// The title, and the choice of market.
import ../play
import ../rules/squares { Square }

pub view Masthead() {
  <header>
    <h1>"The Grand " <em>"Walk Away"</em></h1>
    <nav class="segmented" aria-label="Squares">
      for square in Square.all {
        <button aria-pressed={square == play.square} on.click={play.enter(square, 1)}>
          {square.label}
        </button>
      }
    </nav>
  </header>
}
