// Whether a stall could hide a telling bolt. Nothing here is given the hidden bolts, or the chalk.
import ./deduction { Hiding, Telling }
import ./market { Gossip }
import ./plan { Stall }
import ./prints { Print }
import ./queen { Exit }
import ./subsets

// The evidence is a list of exits, by their positions.
pub type Answer = could(placing: Hiding) | must(placing: Hiding) | cannot(evidence: List<Int>)

pub fn answer(gossip: Gossip, exits: [Exit], bolt: Telling, stall: Stall) -> Answer {
  hidings = deduction.possible_hidings(gossip, exits)
  first = hidings.first_where(it => it.stalls[bolt] == stall)
    else return :cannot(evidence_against(gossip, exits, bolt, stall))
  if hidings.all(it => it.stalls[bolt] == stall) { :must(first) } else { :could(first) }
}

fn evidence_against(gossip: Gossip, exits: [Exit], bolt: Telling, stall: Stall) -> List<Int> {
  bolts = deduction.threats(gossip)
  if exits.find_where(exit => clears(exit, bolts[bolt], stall)) is some(index) { return [index] }

  supposed = deduction.possible_hidings(gossip, []).filter(it => it.stalls[bolt] == stall)
  subsets.smallest_first(exits.size).first_where(
    picks => deduction.fitting(copy supposed, bolts, picks.map(i => exits[i])).is_empty()
  ) else panic("all the exits together rule it out")
}

// Whether her silence at this stall shows that it hasn't got this bolt.
pub fn clears(exit: Exit, bolt: Print, stall: Stall) -> Bool {
  bolt.resembles(exit.cloth) and exit.finding(stall) == :silence
}
