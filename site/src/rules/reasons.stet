// Why the evidence rules a bolt out at a stall. Supposing that it were there, each cry needs some
// other bolt to explain it, each silence closes some of the ways to do that, and what's left
// clashes.
import ./deduction { TellingBolt }
import ./inquiry
import ./market { Gossip }
import ./plan { Stall }
import ./prints { Print }
import ./queen { Exit }
import ./subsets

// A bolt at a stall.
pub data Spot { bolt: TellingBolt, stall: Stall }

// Two spots can both be true if they're the same, or share neither the bolt nor the stall.
fn Spot.allows(self, other: Spot) -> Bool { (@bolt == other.bolt) == (@stall == other.stall) }

// A cry has to have a cause, and a bolt on the public list has to be somewhere.
pub type Source = cry(exit: Int) | listed(bolt: TellingBolt)

// At least one of these spots has to be true.
pub data Need { source: Source, spots: List<Spot> }

// This exit's silences show that none of these spots is true.
pub data Silence { exit: Int, spots: List<Spot> }

// Either nothing can meet a need, or one bolt has to be in each of several places.
pub type DeadEnd = unmet(source: Source) | torn(bolt: TellingBolt, places: List<List<Stall>>)

// Where it leads if this bolt is at any of these stalls.
pub data Branch { bolt: TellingBolt, stalls: List<Stall>, end: DeadEnd }

pub type Clash =
  | plain(end: DeadEnd)
  // Both of the other bolts have to be at one stall.
  | crowded(spots: List<Spot>)
  // Each way to meet one need leads to a dead end.
  | branching(source: Source, branches: List<Branch>)

pub type Reasons =
  // She was silent at that very stall.
  | silence(exit: Int)
  // One cry needs that very bolt elsewhere, or another bolt at that very stall.
  | crossed(need: Need)
  | argued(needs: List<Need>, silences: List<Silence>, clash: Clash)

// `evidence` has to be what `inquiry.answer` gave.
pub fn against(supposed: Spot, gossip: Gossip, exits: [Exit], evidence: [Int]) -> Reasons {
  bolts = deduction.telling_bolts(gossip)
  if clearing(supposed, bolts, exits, evidence) is some(exit) { return :silence(exit) }

  stated = needs_of(gossip, exits, evidence)
  needs = given(supposed, stated)
  if needs.any(need => need.spots.is_empty()) { return :crossed(stated[0]) }

  open = needs.map(need => need.keeping(spot => clearing(spot, bolts, exits, evidence) is none))
  picks = fewest_that_clash(open)
  spots = picks.flat_map(i => needs[i].spots)
  silences = evidence.map(exit => {
    Silence { exit, spots: spots.filter(spot => clearing(spot, bolts, exits, evidence) == exit) }
  })

  :argued(
    picks.map(i => needs[i]),
    silences.filter(silence => not silence.spots.is_empty()),
    clash_of(picks.map(i => open[i])),
  )
}

// The first exit of the evidence whose silence rules this spot out.
fn clearing(spot: Spot, bolts: [Print], exits: [Exit], evidence: [Int]) -> Int? {
  evidence.first_where(i => inquiry.clears(exits[i], bolts[spot.bolt], spot.stall))
}

// What each cry of the evidence needs, and then what the public list does.
fn needs_of(gossip: Gossip, exits: [Exit], evidence: [Int]) -> List<Need> {
  bolts = deduction.telling_bolts(gossip)
  stalls = gossip.square.plan().stalls()
  listed = List.filled_by(bolts.size, bolt => {
    Need { source: :listed(bolt), spots: stalls.map(stall => Spot { bolt, stall }) }
  })

  cries = evidence.filter(i => exits[i].call is not none).map(i => {
    spots = listed.flat_map(need => need.spots).filter(spot => {
      bolts[spot.bolt].resembles(exits[i].cloth) and exits[i].finding(spot.stall) == :cry
    })

    Need { source: :cry(i), spots }
  })

  cries + listed
}

fn Need.keeping(self, is_kept: fn(Spot) -> Bool) -> Need {
  Need { source: @source, spots: @spots.filter(spot => is_kept(spot)) }
}

// What's still needed if this spot is true.
fn given(spot: Spot, needs: [Need]) -> List<Need> {
  needs
    .filter(need => not need.spots.has(spot))
    .map(need => need.keeping(other => spot.allows(other)))
}

fn can_meet(needs: [Need]) -> Bool {
  first = needs.first() else return true
  first.spots.any(spot => can_meet(given(spot, needs)))
}

fn fewest_that_clash(needs: [Need]) -> List<Int> {
  subsets.smallest_first(needs.size).first_where(picks => not can_meet(picks.map(i => needs[i])))
    else panic("the evidence rules the supposition out")
}

// Besides the supposed bolt there are at most two, so trying one of them leaves just the other.
fn clash_of(needs: [Need]) -> Clash {
  spots = needs.flat_map(need => need.spots)
  if bolts_of(spots).size <= 1 { return :plain(dead_end(needs)) }
  if stalls_of(spots).size == 1 { return :crowded(spots) }

  narrowest = needs.min_by(need => need.spots.size) else panic("a clash has needs")
  var stalls_by_end = Map<(TellingBolt, DeadEnd), List<Stall>>()
  for spot in narrowest.spots {
    stalls_by_end.get_or_insert((spot.bolt, dead_end(given(spot, needs))), []).push(spot.stall)
  }

  branches = stalls_by_end.map((key, stalls) => Branch { bolt: key.0, stalls, end: key.1 })
  :branching(narrowest.source, branches)
}

// These needs clash, and there's at most one bolt to meet them.
fn dead_end(needs: [Need]) -> DeadEnd {
  clashing = fewest_that_clash(needs).map(i => needs[i])
  spot = clashing[0].spots.first() else return :unmet(clashing[0].source)
  :torn(spot.bolt, clashing.map(need => stalls_of(need.spots)))
}

pub fn bolts_of(spots: [Spot]) -> List<TellingBolt> {
  Set.of(spots.map(it => it.bolt)).keys().sorted()
}

pub fn stalls_of(spots: [Spot]) -> List<Stall> { Set.of(spots.map(it => it.stall)).keys().sorted() }
