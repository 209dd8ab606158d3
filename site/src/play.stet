// The game that's on the screen, and everything that the player can do to it.
import ./art/trail { Trail }
import ./ledger
import ./names
import ./rules/chalk { Chalk, Cross }
import ./rules/deduction { TellingBolt, twin }
import ./rules/game { Game }
import ./rules/inquiry
import ./rules/market { Market }
import ./rules/market_name { MarketName }
import ./rules/plan { Stall }
import ./rules/slips
import ./rules/visit { Visit }
import ./tab/draft
import ./tab/taps
import ./walk

pub var current = Game(Market(:morning, 1))

// The exit whose entry the player has picked out.
var spotlight: Int? = none

// The bolt that's being worked on.
pub var chosen: TellingBolt = twin

// What the player has crossed out, rightly or not.
pub var chalked = Chalk([])

// Whether your niece is looking the chalk over.
pub var is_checking = false

// The stall about which her answer stands.
pub var asked: Stall? = none

pub live gossip = @current.market.gossip
pub live square = @gossip.square
pub live seed = @current.market.seed
pub live name = MarketName { square: @square, seed: @seed }
pub live telling_bolts = deduction.telling_bolts(@gossip)
pub live chosen_name = names.bolt(@telling_bolts, @chosen)
pub live stall_count = @gossip.stock.size
pub live is_deciding = not @current.is_over() and not walk.is_under_way
pub live is_storming = not @current.is_over() and walk.is_under_way
pub live is_unveiled = @current.is_over() and not walk.is_under_way
pub live unveiled = if @is_unveiled { @current.unveiled() } else { none }

// These are the exits that the player has seen to the end.
pub live exits = @current.exits[..@current.exits.size - (if @is_storming { 1 } else { 0 })].list()

pub live answer = @asked.map(stall => inquiry.answer(@gossip, @exits, @chosen, stall))

pub live ringed: List<Cross> = if @is_checking {
  slips.found(@gossip, @exits, @chalked)
} else {
  []
}

// The exits whose dye is picked out from the others, if any is.
pub live picked_out: List<Int> = match (@answer, @spotlight) {
  (some(:cannot(evidence)), _) => evidence
  (_, some(index)) => [index]
  else => []
}

pub fn enter(name: MarketName) {
  resume(ledger.find(name) else Visit.empty(name))
  ledger.note_opening(name)
}

pub fn wash() {
  resume(Visit.empty(@name))
  save()
}

fn resume(saved: Visit) {
  walk.return_to_queen()
  @current = saved.replayed()
  @chalked = saved.chalk()
  @chosen = twin
  clear_choices()
}

fn clear_choices() {
  draft.put_cloth_back()
  @spotlight = none
  @is_checking = false
  leave_questions()
  taps.stop_choosing()
  draft.clear_route()
}

fn save() { ledger.record(Visit.of(@current, @chalked)) }

// Tabs share a market's exits, stride and chalk. Each keeps its own cloth, route, bolt and suspect,
// for as long as those can be used.
task follow_other_tabs {
  run while ledger.outside_changes > 0
  restart on ledger.outside_changes

  saved = ledger.find(@name) else return
  @chalked = saved.chalk()
  played = saved.replayed()
  if played == @current { return }

  walk.return_to_queen()
  @current = played
  @spotlight = none
  draft.dismiss_advice()
  @asked = none
  if @current.is_over() {
    clear_choices()
  } else if @current.exits_left() == 0 {
    draft.clear_route()
  }
}

pub fn storm_off() {
  if not @current.storm_off(draft.held, draft.path) { return }
  save()
  @spotlight = none
  leave_questions()
  draft.clear_route()
  index = @current.exits.size - 1
  walk.perform(Trail.of_exit(@current.exits[index], index))
}

task come_back {
  run while walk.beat == :halted and not @current.is_over()
  restart on walk.course

  await sleep(2400ms)
  walk.return_to_queen()
}

pub fn toggle_spotlight(index: Int) {
  @asked = none
  @spotlight = if @spotlight == index { none } else { index }
}

pub fn work_on(bolt: TellingBolt) {
  if bolt != @chosen { @asked = none }
  @chosen = bolt
}

pub fn toggle_chalk(stall: Stall) {
  @chalked.toggle(@chosen, stall)
  save()
}

pub fn set_checking(is_on: Bool) { @is_checking = is_on }

pub fn dismiss_answer() { @asked = none }

pub fn ask_about(stall: Stall) {
  @asked = stall
  @spotlight = none
}

fn leave_questions() {
  taps.stop_asking()
  dismiss_answer()
}

pub fn take_advice() {
  leave_questions()
  suspects = deduction.suspects(@gossip, @exits)
  draft.hear_advice(suspects)
  before = copy @chalked
  @chalked.redraw_twin(@square.plan().stalls().filter(stall => not suspects.has(stall)))
  if @chalked != before { save() }
}

pub fn stride() {
  stall = taps.suspect else return
  @current.stride_to(stall)
  save()
  clear_choices()
  walk.perform(Trail.to_counter(@square, stall))
}
