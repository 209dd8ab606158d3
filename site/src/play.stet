// The game that's on the screen, and everything that the player can do to it.
import ./art/trail { Trail }
import ./rules/game { Game }
import ./rules/market { Market, Seed }
import ./rules/plan { Junction }
import ./rules/prints { Print }
import ./rules/route { Route }
import ./rules/squares { Square }
import ./walk

pub var current = Game(Market(:morning, 1))
pub var held = @current.market.gossip.finest()

// The route that's being traced, and whether the last attempt to lengthen it was refused.
pub var path = Route(:morning)
pub var is_blocked = false

// The exit whose dye is picked out from the others.
pub var spotlight: Int? = none

pub live gossip = @current.market.gossip
pub live square = @gossip.square
pub live seed = @current.market.seed
pub live stall_count = @gossip.stock.size
pub live can_trace = @current.exits_left() > 0 and not walk.is_under_way

// These are the exits that the player has seen to the end.
pub live exits =
  @current.exits[..@current.exits.size - (if walk.is_under_way { 1 } else { 0 })].list()

pub fn enter(square: Square, seed: Seed) {
  walk.return_to_queen()
  @current = Game(Market(square, seed))
  @held = @gossip.finest()
  @spotlight = none
  clear_route()
}

pub fn pick_up(cloth: Print) {
  if walk.is_under_way { return }
  walk.return_to_queen()
  @held = cloth
}

fn set_path(traced: Route) {
  @path = traced
  @is_blocked = false
}

pub fn clear_route() { set_path(Route(@square)) }

pub fn step_back() {
  @path.step_back()
  @is_blocked = false
}

pub fn head_for(junction: Junction) {
  // Someone who has reached a gate can still change their mind.
  var inside = copy @path
  if inside.leads_out() { inside.step_back() }
  if inside.led_to(junction) is some(traced) { set_path(traced) } else { @is_blocked = true }
}

// A drag may skip one junction, but brushing against a distant one changes nothing.
pub fn drag_to(junction: Junction) {
  traced = @path.led_to(junction) else return
  if traced.stops.size - @path.stops.size is -1 | 1 | 2 { set_path(traced) }
}

pub fn storm_off() {
  if not @current.storm_off(@held, @path) { return }
  @spotlight = none
  clear_route()
  index = @current.exits.size - 1
  walk.perform(Trail.of_exit(@current.exits[index], index))
}

task come_back {
  run while walk.beat == :halted

  await sleep(2400ms)
  walk.return_to_queen()
}

pub fn toggle_spotlight(index: Int) {
  @spotlight = if @spotlight == index { none } else { index }
}
