// What you're looking into: the bolt that you're working on, one exit or one stall, and your chalk.
import ../names
import ../play
import ../rules/chalk { Cross }
import ../rules/deduction { TellingBolt, twin }
import ../rules/inquiry
import ../rules/plan { Stall }
import ../rules/slips

// Chalk and questions are about this bolt.
pub var bolt: TellingBolt = twin

// A notebook entry that you've picked out, or your niece's answer about a stall. Each takes the
// other's place.
type Spotlight = off | entry(index: Int) | answer(Stall)

var spotlight = Spotlight.off

// Whether your niece is looking the chalk over.
pub var is_checking = false

pub live bolt_name = names.bolt(play.telling_bolts, @bolt)
pub live asked: Stall? = if @spotlight is :answer(stall) { stall } else { none }
pub live answer = @asked.map(stall => inquiry.answer(play.gossip, play.exits, @bolt, stall))

// The exits whose dye is picked out from the others, if any is.
pub live picked_out: List<Int> = match (@answer, @spotlight) {
  (some(:cannot(evidence)), _) => evidence
  (_, :entry(index)) => [index]
  else => []
}

pub live ringed: List<Cross> = if @is_checking {
  slips.found(play.gossip, play.exits, play.chalked)
} else {
  []
}

pub fn work_on(bolt: TellingBolt) {
  if bolt != @bolt { dismiss_answer() }
  @bolt = bolt
}

pub fn toggle_entry(index: Int) {
  @spotlight = if @spotlight == :entry(index) { :off } else { :entry(index) }
}

pub fn ask_about(stall: Stall) { @spotlight = :answer(stall) }

pub fn dismiss_answer() {
  if @spotlight is :answer(_) { clear_spotlight() }
}

pub fn clear_spotlight() { @spotlight = :off }

pub fn set_checking(is_on: Bool) { @is_checking = is_on }
