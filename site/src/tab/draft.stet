// The exit that you're planning: the cloth in your hand, and the route that you've traced.
import ../play
import ../rules/advice
import ../rules/plan { Junction, Stall }
import ../rules/prints { Print }
import ../rules/route { Route }
import ../walk
import ./taps

// You hold her finest until you pick up another cloth.
var picked: Print? = none
pub live held = @picked else play.gossip.finest()

// The route that's being traced, and whether the last attempt to lengthen it was refused.
pub var path = Route(:morning)
pub var is_blocked = false

// The suspects that your niece has named. Her advice stands until the cloth or the route changes.
pub var whisper: List<Stall>? = none

pub live can_trace = play.is_deciding and not taps.is_choosing and play.current.exits_left() > 0

pub fn pick_up(cloth: Print) {
  if walk.is_under_way { return }
  walk.return_to_queen()
  @picked = cloth
  dismiss_advice()
}

pub fn put_cloth_back() { @picked = none }

fn set_path(traced: Route) {
  @path = traced
  @is_blocked = false
  dismiss_advice()
}

pub fn clear_route() { set_path(Route(play.square)) }

pub fn step_back() {
  var shorter = copy @path
  shorter.step_back()
  set_path(shorter)
}

pub fn head_for(junction: Junction) {
  // Someone who has reached a gate can still change their mind.
  var inside = copy @path
  if inside.leads_out() { inside.step_back() }
  if inside.led_to(junction) is some(traced) { set_path(traced) } else { @is_blocked = true }
}

// A drag may skip one junction, but brushing against a distant one changes nothing.
pub fn drag_to(junction: Junction) {
  traced = @path.led_to(junction) else return
  if traced.stops.size - @path.stops.size is -1 | 1 | 2 { set_path(traced) }
}

// She plans an exit only if there's a doubt, and an exit to settle it with.
pub fn hear_advice(suspects: List<Stall>) {
  if suspects.size > 1 and play.current.exits_left() > 0 {
    best = advice.best_exit(play.gossip, play.exits)
    pick_up(best.cloth)
    set_path(best.route)
  }

  @whisper = suspects
}

pub fn dismiss_advice() { @whisper = none }
