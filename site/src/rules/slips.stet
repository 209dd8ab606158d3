// The wrong crosses that your niece can find. She isn't given the hidden bolts, or else chalking
// out every stall would show where they are.
import ./chalk { Chalk, Cross }
import ./deduction
import ./market { Gossip }
import ./queen { Exit }

// The crosses at a stall where the bolt must be, with the twin's first and then each look-alike's.
pub fn found(gossip: Gossip, exits: [Exit], drawn: Chalk) -> List<Cross> {
  hidings = deduction.possible_hidings(gossip, exits)
  first = hidings.first() else return []
  var slips = List<Cross>()
  for bolt, stall in first.stalls {
    if drawn.has(bolt, stall) and hidings.all(it => it.stalls[bolt] == stall) {
      slips.push(Cross { bolt, stall })
    }
  }

  slips
}
