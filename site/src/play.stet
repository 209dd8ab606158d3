// The game that's on the screen, and the moves that change it. It's saved, and tabs share it. What
// belongs to one tab alone is in tab/, and `let_go` says how long each part of that lasts.
import ./art/trail { Trail }
import ./ledger
import ./rules/chalk { Chalk }
import ./rules/deduction { twin }
import ./rules/game { Game }
import ./rules/market { Market }
import ./rules/market_name { MarketName }
import ./rules/plan { Stall }
import ./rules/visit { Visit }
import ./tab/draft
import ./tab/study
import ./tab/taps
import ./walk

pub var current = Game(Market(:morning, 1))

// What the player has crossed out, rightly or not.
pub var chalked = Chalk([])

pub live gossip = @current.market.gossip
pub live square = @gossip.square
pub live seed = @current.market.seed
pub live name = MarketName { square: @square, seed: @seed }
pub live telling_bolts = deduction.telling_bolts(@gossip)
pub live stall_count = @gossip.stock.size
pub live is_deciding = not @current.is_over() and not walk.is_under_way
pub live is_storming = not @current.is_over() and walk.is_under_way
pub live is_unveiled = @current.is_over() and not walk.is_under_way
pub live unveiled = if @is_unveiled { @current.unveiled() } else { none }

// These are the exits that the player has seen to the end.
pub live exits = @current.exits[..@current.exits.size - (if @is_storming { 1 } else { 0 })].list()

// The ways that the exits or the stride can change. Each ends all that the one before it does.
type Change =
  // Another tab has made an exit, or washed the square.
  | elsewhere
  | last_exit_elsewhere
  | exit_here
  // The stride has been made, in any tab.
  | stride
  // This tab has opened a market, or washed the square.
  | fresh_start

fn let_go(change: Change) {
  study.clear_spotlight()
  draft.dismiss_advice()
  if change is not :elsewhere { draft.clear_route() }
  if change is :exit_here | :stride | :fresh_start { taps.stop_asking() }
  if change is :stride | :fresh_start {
    draft.put_cloth_back()
    taps.stop_choosing()
    study.set_checking(false)
  }

  if change is :fresh_start { study.work_on(twin) }
}

pub fn enter(name: MarketName) {
  resume(ledger.find(name) else Visit.empty(name))
  ledger.note_opening(name)
}

fn resume(saved: Visit) {
  walk.return_to_queen()
  @current = saved.replayed()
  @chalked = saved.chalk()
  let_go(:fresh_start)
}

task follow_other_tabs {
  run while ledger.outside_changes > 0
  restart on ledger.outside_changes

  saved = ledger.find(@name) else return
  @chalked = saved.chalk()
  played = saved.replayed()
  if played == @current { return }

  walk.return_to_queen()
  @current = played
  if @current.is_over() {
    let_go(:stride)
  } else {
    let_go(if @current.exits_left() == 0 { :last_exit_elsewhere } else { :elsewhere })
  }
}

task come_back {
  run while walk.beat == :halted and not @current.is_over()
  restart on walk.course

  await sleep(2400ms)
  walk.return_to_queen()
}

// The rest of this file is the moves. A claim in app.stet says that nothing else saves the games.
fn save() { ledger.record(Visit.of(@current, @chalked)) }

pub fn storm_off() {
  if not @current.storm_off(draft.held, draft.path) { return }
  save()
  let_go(:exit_here)
  index = @current.exits.size - 1
  walk.perform(Trail.of_exit(@current.exits[index], index))
}

pub fn stride() {
  stall = taps.suspect else return
  @current.stride_to(stall)
  save()
  let_go(:stride)
  walk.perform(Trail.to_counter(@square, stall))
}

pub fn toggle_chalk(stall: Stall) {
  @chalked.toggle(study.bolt, stall)
  save()
}

pub fn take_advice() {
  taps.stop_asking()
  study.dismiss_answer()
  suspects = deduction.suspects(@gossip, @exits)
  draft.hear_advice(suspects)
  before = copy @chalked
  @chalked.redraw_twin(@square.plan().stalls().filter(stall => not suspects.has(stall)))
  if @chalked != before { save() }
}

pub fn wash() {
  resume(Visit.empty(@name))
  save()
}
