// Each step of her reasoning is checked by itself, against all the placings.
import ./deduction { Placing }
import ./helpers { random_game }
import ./market { Seed }
import ./squares { Square }

fn is_true(spot: Spot, placing: Placing) -> Bool { placing.stalls[spot.bolt] == spot.stall }

// She names a list of bolts and a list of stalls, which says something of every pair.
fn as_said(spots: [Spot]) -> List<Spot> {
  bolts_of(spots).flat_map(bolt => stalls_of(spots).map(stall => Spot { bolt, stall }))
}

fn expect_dead(end: DeadEnd, left: [Need]) {
  match end {
    :unmet(source) => expect left.has(Need { source, spots: [] })
    :torn(bolt, places) => {
      for stalls in places {
        expect left.any(need => need.spots == stalls.map(stall => Spot { bolt, stall }))
      }

      expect not places[0].any(stall => places.all(stalls => stalls.has(stall)))
    }
  }
}

fn expect_clash(clash: Clash, left: [Need]) {
  match clash {
    :plain(end) => expect_dead(end, left)
    :crowded(spots) => {
      expect bolts_of(spots).size == 2 and stalls_of(spots).size == 1
      expect spots.all(spot => left.any(need => need.spots == [spot]))
    }
    :branching(source, branches) => {
      var tried = List<Spot>()
      for branch in branches {
        for stall in branch.stalls {
          spot = Spot { bolt: branch.bolt, stall }
          tried.push(spot)
          expect_dead(branch.end, left.filter(need => not need.spots.has(spot)).map(need => {
            Need {
              ..need,
              spots: need.spots.filter(it => it.bolt != spot.bolt and it.stall != stall),
            }
          }))
        }
      }

      expect left.any(need => need.source == source and Set.of(need.spots) == Set.of(tried))
    }
  }
}

// `alone` has the placings that fit each exit by itself. Gives the exits that the reasons speak of.
fn expect_sound(
  found: Reasons,
  supposed: Spot,
  alone: [List<Placing>],
  all: [Placing],
) -> List<Int> {
  match found {
    :silence(exit) => {
      expect not alone[exit].any(it => is_true(supposed, it))
      [exit]
    }
    :crossed(need) => {
      :cry(exit) = need.source else panic("only a cry is crossed")
      expect alone[exit].all(it => need.spots.any(spot => is_true(spot, it)))
      expect stalls_of(need.spots) == [supposed.stall] or bolts_of(need.spots) == [supposed.bolt]
      expect not as_said(need.spots).has(supposed)
      [exit]
    }
    :argued(needs, silences, clash) => {
      var cited = silences.map(silence => silence.exit)
      for need in needs {
        if need.source is :cry(exit) { cited.push(exit) }
        placings = if need.source is :cry(exit) { alone[exit][..] } else { all }
        expect need.spots == as_said(need.spots)
        expect placings.all(
          it => not is_true(supposed, it) or need.spots.any(spot => is_true(spot, it))
        )
      }

      for silence in silences {
        denied = as_said(silence.spots)
        expect not alone[silence.exit].any(it => denied.any(spot => is_true(spot, it)))
      }

      closed = silences.flat_map(silence => silence.spots)
      expect_clash(clash, needs.map(need => Need {
        ..need,
        spots: need.spots.filter(it => not closed.has(it)),
      }))

      Set.of(cited).keys().sorted()
    }
  }
}

fn expect_every_no_to_be_explained(square: Square, seed: Seed) {
  played = random_game(square, seed, square.exits_allowed).replayed()
  gossip = played.market.gossip
  all = deduction.possible_placings(gossip, [])
  alone = played.exits.map(exit => deduction.possible_placings(gossip, [exit]))
  for bolt in 0..all[0].stalls.size {
    for stall in 0..gossip.stock.size {
      :cannot(evidence) = inquiry.answer(gossip, played.exits, bolt, stall) else continue
      supposed = Spot { bolt, stall }
      expect expect_sound(against(supposed, gossip, played.exits, evidence), supposed, alone, all)
        == evidence
    }
  }
}

test "each step is true, the steps leave no way out, and they use just the evidence" (
  square: Square,
  seed: Seed,
) {
  set_time_limit(120s)
  expect_every_no_to_be_explained(square, seed)
}

// These were found by a search of 12,000 games.
test "so are the rarest kinds of reasoning" {
  (square, seed) = each(
    (Square.noon, 604),
    (Square.noon, 802),
    (Square.dusk, 764),
    (Square.dusk, 914),
    (Square.dusk, 1484),
    (Square.dusk, 4358),
    (Square.dusk, 6920),
    (Square.dusk, 9671),
  )
  expect_every_no_to_be_explained(square, seed)
}
