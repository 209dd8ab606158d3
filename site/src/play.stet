// The game that's on the screen, and everything that the player can do to it.
import ./art/trail { Trail }
import ./ledger
import ./names
import ./rules/advice
import ./rules/chalk { Chalk, Cross }
import ./rules/deduction { TellingBolt, twin }
import ./rules/game { Game }
import ./rules/inquiry
import ./rules/market { Market }
import ./rules/market_name { MarketName }
import ./rules/plan { Junction, Stall }
import ./rules/prints { Print }
import ./rules/route { Route }
import ./rules/slips
import ./rules/visit { Visit }
import ./tab/taps
import ./walk

pub var current = Game(Market(:morning, 1))
pub var held = @current.market.gossip.finest()

// The route that's being traced, and whether the last attempt to lengthen it was refused.
pub var path = Route(:morning)
pub var is_blocked = false

// The exit whose entry the player has picked out.
var spotlight: Int? = none

// The bolt that's being worked on.
pub var chosen: TellingBolt = twin

// What the player has crossed out, rightly or not.
pub var chalked = Chalk([])

// Whether your niece is looking the chalk over.
pub var is_checking = false

// The suspects that your niece has named, for as long as her advice stands.
pub var whisper: List<Stall>? = none

// The stall about which her answer stands.
pub var asked: Stall? = none

pub live gossip = @current.market.gossip
pub live square = @gossip.square
pub live seed = @current.market.seed
pub live name = MarketName { square: @square, seed: @seed }
pub live telling_bolts = deduction.telling_bolts(@gossip)
pub live chosen_name = names.bolt(@telling_bolts, @chosen)
pub live stall_count = @gossip.stock.size
pub live is_deciding = not @current.is_over() and not walk.is_under_way
pub live can_trace = @is_deciding and not taps.is_choosing and @current.exits_left() > 0
pub live is_storming = not @current.is_over() and walk.is_under_way
pub live is_unveiled = @current.is_over() and not walk.is_under_way
pub live unveiled = if @is_unveiled { @current.unveiled() } else { none }

// These are the exits that the player has seen to the end.
pub live exits = @current.exits[..@current.exits.size - (if @is_storming { 1 } else { 0 })].list()

pub live answer = @asked.map(stall => inquiry.answer(@gossip, @exits, @chosen, stall))

pub live ringed: List<Cross> = if @is_checking {
  slips.found(@gossip, @exits, @chalked)
} else {
  []
}

// The exits whose dye is picked out from the others, if any is.
pub live picked_out: List<Int> = match (@answer, @spotlight) {
  (some(:cannot(evidence)), _) => evidence
  (_, some(index)) => [index]
  else => []
}

pub fn enter(name: MarketName) {
  resume(ledger.find(name) else Visit.empty(name))
  ledger.note_opening(name)
}

pub fn wash() {
  resume(Visit.empty(@name))
  save()
}

fn resume(saved: Visit) {
  walk.return_to_queen()
  @current = saved.replayed()
  @chalked = saved.chalk()
  @chosen = twin
  clear_choices()
}

fn clear_choices() {
  @held = @gossip.finest()
  @spotlight = none
  @is_checking = false
  leave_questions()
  taps.stop_choosing()
  clear_route()
}

fn save() { ledger.record(Visit.of(@current, @chalked)) }

// Tabs share a market's exits, stride and chalk. Each keeps its own cloth, route, bolt and suspect,
// for as long as those can be used.
task follow_other_tabs {
  run while ledger.outside_changes > 0
  restart on ledger.outside_changes

  saved = ledger.find(@name) else return
  @chalked = saved.chalk()
  played = saved.replayed()
  if played == @current { return }

  walk.return_to_queen()
  @current = played
  @spotlight = none
  @whisper = none
  @asked = none
  if @current.is_over() { clear_choices() } else if @current.exits_left() == 0 { clear_route() }
}

pub fn pick_up(cloth: Print) {
  if walk.is_under_way { return }
  walk.return_to_queen()
  @held = cloth
  @whisper = none
}

fn set_path(traced: Route) {
  @path = traced
  @is_blocked = false
  @whisper = none
}

pub fn clear_route() { set_path(Route(@square)) }

pub fn step_back() {
  var shorter = copy @path
  shorter.step_back()
  set_path(shorter)
}

pub fn head_for(junction: Junction) {
  // Someone who has reached a gate can still change their mind.
  var inside = copy @path
  if inside.leads_out() { inside.step_back() }
  if inside.led_to(junction) is some(traced) { set_path(traced) } else { @is_blocked = true }
}

// A drag may skip one junction, but brushing against a distant one changes nothing.
pub fn drag_to(junction: Junction) {
  traced = @path.led_to(junction) else return
  if traced.stops.size - @path.stops.size is -1 | 1 | 2 { set_path(traced) }
}

pub fn storm_off() {
  if not @current.storm_off(@held, @path) { return }
  save()
  @spotlight = none
  leave_questions()
  clear_route()
  index = @current.exits.size - 1
  walk.perform(Trail.of_exit(@current.exits[index], index))
}

task come_back {
  run while walk.beat == :halted and not @current.is_over()
  restart on walk.course

  await sleep(2400ms)
  walk.return_to_queen()
}

pub fn toggle_spotlight(index: Int) {
  @asked = none
  @spotlight = if @spotlight == index { none } else { index }
}

pub fn work_on(bolt: TellingBolt) {
  if bolt != @chosen { @asked = none }
  @chosen = bolt
}

pub fn toggle_chalk(stall: Stall) {
  @chalked.toggle(@chosen, stall)
  save()
}

pub fn set_checking(is_on: Bool) { @is_checking = is_on }

pub fn dismiss_answer() { @asked = none }

pub fn ask_about(stall: Stall) {
  @asked = stall
  @spotlight = none
}

fn leave_questions() {
  taps.stop_asking()
  dismiss_answer()
}

pub fn take_advice() {
  leave_questions()
  suspects = deduction.suspects(@gossip, @exits)
  if suspects.size > 1 and @current.exits_left() > 0 {
    best = advice.best_exit(@gossip, @exits)
    pick_up(best.cloth)
    set_path(best.route)
  }

  @whisper = suspects
  before = copy @chalked
  @chalked.redraw_twin(@square.plan().stalls().filter(stall => not suspects.has(stall)))
  if @chalked != before { save() }
}

pub fn stride() {
  stall = taps.suspect else return
  @current.stride_to(stall)
  save()
  clear_choices()
  walk.perform(Trail.to_counter(@square, stall))
}
