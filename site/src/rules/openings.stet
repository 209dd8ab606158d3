// The markets that have been opened since the last move, with the latest last. They're only names,
// and are saved apart from the games, so that opening a market can't cost a move.
import json { Json }
import ./market { Seed }
import ./squares { Square }
import ./visit { Visit }

pub data Opening { square: Square, seed: Seed }
pub Opening is Json

fn Opening.of(it: Visit) -> Opening { Opening { square: it.square, seed: it.seed } }

// A market with nothing saved matters only while its square's button leads to it.
pub fn after(opened: [Opening], latest: Opening, visits: [Visit]) -> List<Opening> {
  claim result.last() == latest

  opened.filter(it => {
    it != latest and (it.square != latest.square or visits.any(saved => Opening.of(saved) == it))
  }) + [latest]
}

// The visits, with those that have been opened brought to the end.
pub fn merged(opened: [Opening], visits: [Visit]) -> List<Visit> {
  // No game or wash is lost, changed or made up.
  claim is_permutation(result.filter(it => it.is_played()), visits.filter(it => it.is_played()))
  claim is_permutation(result.filter(it => it.is_washed), visits.filter(it => it.is_washed))

  unsaved = opened
    .filter(it => not visits.any(saved => Opening.of(saved) == it))
    .map(it => Visit { square: it.square, seed: it.seed })
  (visits + unsaved).sorted_by(it => opened.find(Opening.of(it)) else -1)
}
