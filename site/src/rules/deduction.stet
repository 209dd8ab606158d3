// What follows from the gossip and the exits so far. Nothing here is given the hidden bolts.
import ./market { Gossip }
import ./plan { Stall }
import ./prints { Print }
import ./queen { Exit, first_call }

// A telling bolt is known by its position in `threats`.
pub type Telling = Int

pub const twin: Telling = 0

// One guess at where all the threats are, with a stall for each of `threats`.
pub type Hiding { pub readonly stalls: List<Stall> }

pub fn Hiding.twin(self) -> Stall { @stalls[0] }

pub fn Hiding.feared_stalls(self, threats: [Print], cloth: Print) -> List<Stall> {
  var feared = List<Stall>()
  for i, threat in threats {
    if threat.resembles(cloth) { feared.push(@stalls[i]) }
  }

  feared
}

// The telling bolts, which could make her cry out for one cloth or another, with the twin first. It
// never matters where the rest are.
pub fn threats(gossip: Gossip) -> List<Print> {
  gossip.stock.filter(bolt => gossip.cloths.any(cloth => cloth.resembles(bolt)))
}

// Every hiding in which she would have called just when she did, in the order of the twin's stall
// and then of each look-alike's.
pub fn possible_hidings(gossip: Gossip, exits: [Exit]) -> List<Hiding> {
  bolts = threats(gossip)
  fitting(all_hidings(bolts.size, gossip.stock.size), bolts, exits)
}

pub fn fitting(take hidings: List<Hiding>, bolts: [Print], exits: [Exit]) -> List<Hiding> {
  for exit in exits {
    gaps = exit.route.gaps()
    hidings.retain(hiding => {
      feared = hiding.feared_stalls(bolts, exit.cloth)
      first_call(gaps, stall => feared.has(stall)) == exit.call
    })
  }

  hidings
}

// The stalls that could still have the twin, in order.
pub fn suspects(gossip: Gossip, exits: [Exit]) -> List<Stall> {
  twins = Set.of(possible_hidings(gossip, exits).map(hiding => hiding.twin()))
  gossip.square.plan().stalls().filter(stall => twins.has(stall))
}

fn all_hidings(bolt_count: Int, stall_count: Int) -> List<Hiding> {
  if bolt_count == 0 { return [Hiding { stalls: [] }] }
  var hidings = List<Hiding>()
  for partial in all_hidings(bolt_count - 1, stall_count) {
    for stall in 0..stall_count {
      if not partial.stalls.has(stall) { hidings.push(Hiding { stalls: partial.stalls + [stall] }) }
    }
  }

  hidings
}
