// One visit to a market: a few exits, and then one stride to a stall.
import ./market { Market }
import ./plan { Stall }
import ./prints { Print }
import ./queen { Exit }
import ./route { Route }

pub type Game {
  pub readonly market: Market,
  pub readonly exits: List<Exit> = [],
  pub readonly accused: Stall? = none,
}
  claim @exits.size <= @market.gossip.square.exits_allowed
  claim every exit in @exits { exit.is_honest(@market.bolts) }
  claim every exit in @exits { @market.gossip.cloths.has(exit.cloth) }
  claim every exit in @exits {
    exit.route.square == @market.gossip.square and exit.route.leads_out()
  }
  claim if @accused is some(stall) { 0 <= stall < @market.bolts.size }

pub fn Game.new(market: Market) -> Game {
  claim identical(result.market, market) and result.exits.is_empty() and result.accused is none

  Game { market }
}

pub fn Game.exits_left(self) -> Int { @market.gossip.square.exits_allowed - @exits.size }
pub fn Game.is_over(self) -> Bool { @accused is not none }

// Returns false if the exit isn't allowed.
pub fn Game.storm_off(edit self, cloth: Print, route: Route) -> Bool {
  spec gossip = old @market.gossip
  spec is_in_time = old @accused is none and old @exits.size < gossip.square.exits_allowed
  spec is_way_out = route.square == gossip.square and route.leads_out()
  claim result == (is_in_time and is_way_out and gossip.cloths.has(cloth))
  claim if result { @exits.size == old @exits.size + 1 } else { identical(self, old self) }
  claim if result {
    @exits.last() is some(last) and last.cloth == cloth and last.route == route
  }

  claim every i in 0..old @exits.size { @exits[i] == (old @exits)[i] }
  claim identical(@market, old @market) and @accused == old @accused

  if @is_over() or @exits_left() == 0 or not @market.gossip.cloths.has(cloth) { return false }
  if route.square != @market.gossip.square or not route.leads_out() { return false }
  @exits.push(Exit(cloth, route, @market.bolts))
  true
}

// There's only one stride, so any later one is ignored.
pub fn Game.stride_to(edit self, stall: Stall) {
  spec is_allowed = old @accused is none and 0 <= stall < old @market.bolts.size
  claim if is_allowed { @accused == stall } else { identical(self, old self) }
  claim identical(@market, old @market) and identical(@exits, old @exits)

  if not @is_over() and 0 <= stall < @market.bolts.size { @accused = stall }
}

// The bolt under each stall's counter, once the stride has been made.
pub fn Game.unveiled(self) -> List<Print>? {
  claim if @accused is none { result is none } else { result == @market.bolts }

  if @is_over() { @market.bolts } else { none }
}

pub fn Game.is_won(self) -> Bool {
  claim result == (@accused is some(stall) and @market.bolts[stall] == @market.gossip.cloths[0])

  @accused is some(stall) and @market.bolts.get(stall) == @market.gossip.finest()
}

// What the queen is asking for her finest print.
pub fn Game.price(self) -> Int {
  spec is_found =
    @accused is some(stall) and @market.bolts.get(stall) == @market.gossip.cloths.first()
  claim if is_found { 2 * result == @market.price } else { result == @market.price }
  claim 0 < result <= @market.price

  if @is_won() { @market.price / 2 } else { @market.price }
}
