import ./helpers { Rehearsal, heard_in, noon_route }
import ./market { Market, Seed }
import ./squares { Square }

const noon = Market(:noon, 1).gossip

expect possible_placings(noon, []).size == 12 * 11 * 10

test "silence clears the stalls that were passed, if the cloth is like the twin" {
  route = noon_route("SSWSS")
  expect suspects(noon, [Exit { cloth: noon.cloths[1], route, call: none }]) == [0, 3, 4, 7, 10, 11]
  expect suspects(noon, [Exit { cloth: noon.cloths[3], route, call: none }]).size == 12
}

test "a stall that's feared for both the color and the motif has the twin" {
  exits = [1, 2].map(i => Exit { cloth: noon.cloths[i], route: noon_route("SSWSS"), call: 2 })
  expect suspects(noon, exits[..1]) == [0, 3, 4, 7, 8, 9, 10, 11]
  expect suspects(noon, exits) == [9]
}

test "the twin's stall is never ruled out" (square: Square, seed: Seed, tries: [Rehearsal; 4]) {
  dealt = Market(square, seed)
  exits = heard_in(dealt, tries)
  expect suspects(dealt.gossip, exits).any(stall => dealt.bolts[stall] == dealt.gossip.finest())
}
