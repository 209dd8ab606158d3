// The game that's on the screen, and everything that the player can do to it.
import ./rules/game { Game }
import ./rules/market { Market, Seed }
import ./rules/prints { Print }
import ./rules/squares { Square }

pub var current = Game(Market(:morning, 1))
pub var held = @current.market.gossip.finest()

pub live gossip = @current.market.gossip
pub live square = @gossip.square
pub live seed = @current.market.seed
pub live stall_count = @gossip.stock.size

pub fn enter(square: Square, seed: Seed) {
  @current = Game(Market(square, seed))
  @held = @gossip.finest()
}

pub fn pick_up(cloth: Print) { @held = cloth }
