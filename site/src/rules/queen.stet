// When the queen calls you back.
import ./plan { Gap, Stall }
import ./prints { Print }
import ./route { Route }

// One storming off. `call` counts the avenues that were walked before the one on which she cried
// out, and is none if she let you go.
pub data Exit { cloth: Print, route: Route, call: Int? }

// The brief's rule: this avenue of the route runs between two stalls, and either hides a bolt that
// shares the cloth's color or motif.
pub spec fn is_threat(route: Route, avenue: Int, bolts: [Print], cloth: Print) -> Bool {
  gap = route.square.plan().gap(route.stops[avenue], route.stops[avenue + 1]) else return false
  any stall in 0..bolts.size {
    (stall == gap.one or stall == gap.other)
      and (bolts[stall].dye == cloth.dye or bolts[stall].motif == cloth.motif)
  }
}

// She never bluffs, and never lets a threat go by.
pub spec fn Exit.is_honest(self, bolts: [Print]) -> Bool {
  avenues = @route.stops.size - 1
  is_no_bluff = match @call {
    some(avenue) => 0 <= avenue < avenues and is_threat(@route, avenue, bolts, @cloth)
    none => true
  }

  is_no_bluff
    and every avenue in 0..(@call else avenues) { not is_threat(@route, avenue, bolts, @cloth) }
}

pub fn Exit.new(cloth: Print, route: Route, bolts: [Print]) -> Exit {
  claim result.cloth == cloth and result.route == route
  claim result.is_honest(bolts)

  Exit { cloth, route, call: first_call(route.gaps(), stall => bolts[stall].resembles(cloth)) }
}

pub fn first_call(gaps: [Gap?], is_feared: fn(Stall) -> Bool) -> Int? {
  gaps.find_where(gap => gap is some(pair) and (is_feared(pair.one) or is_feared(pair.other)))
}

// The stalls that you were between when she cried out.
pub fn Exit.cry_gap(self) -> Gap? { @route.gaps()[try @call] }

// What one exit showed about one stall.
pub type Finding = silence | cry

// A stall that was passed in silence is innocent, even if she cried beside it later.
pub fn Exit.finding(self, stall: Stall) -> Finding? {
  gaps = @route.gaps()
  quiet = gaps[..(@call else gaps.size)]
  if quiet.any(gap => gap is some(pair) and pair.has(stall)) { return :silence }
  if (try @cry_gap()).has(stall) { :cry } else { none }
}

// The harm would be a note of silence that led the player away from the very bolt that they want.
pub proof fn silence_never_misleads(exit: Exit, bolts: [Print], stall: Stall) {
  require exit.is_honest(bolts) and 0 <= stall < bolts.size
  claim if exit.finding(stall) == :silence {
    bolts[stall].dye != exit.cloth.dye and bolts[stall].motif != exit.cloth.motif
  }
}
