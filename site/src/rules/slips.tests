import ./helpers { Rehearsal, heard_in, noon_exits, short_way }
import ./inquiry
import ./market { Market, Seed }
import ./squares { Square }

const noon = Market(:noon, 1).gossip

// Every bolt is crossed out at every stall, with the twin's crosses drawn last.
const everywhere = Chalk(List.filled_by(3 * 13, i => Cross { bolt: 2 - i / 13, stall: i % 13 }))

fn three_exits() -> List<Exit> {
  noon_exits([("emerald fish", "WSSWNW"), ("emerald fish", "ESSSS"), ("violet fans", short_way)])
}

fn spots(exits: [Exit], drawn: Chalk) -> List<(Int, Int)> {
  found(noon, exits, drawn).map(it => (it.bolt, it.stall))
}

test "a wrong cross is found only once the exits show that it's wrong" {
  exits = three_exits()
  expect spots([], everywhere).is_empty() and spots(exits[..1], everywhere).is_empty()
  expect spots(exits[..2], everywhere) == [(1, 9)]
  expect spots(exits, everywhere) == [(0, 5), (1, 9)] and spots(exits, Chalk([])).is_empty()
}

test "a save's repeated crosses are found once, and those of no bolt or stall never" {
  odd = [(0, 5), (-1, 5), (3, 5), (1, -1), (1, 99), (0, 5)]
  drawn = Chalk(odd.map(((bolt, stall)) => Cross { bolt, stall }))
  expect spots(three_exits(), drawn) == [(0, 5)]
}

test "after any exits, she finds just the crosses where she'd say must, and each is wrong" (
  square: Square,
  seed: Seed,
  tries: [Rehearsal; 5],
  is_crossed: [Bool; 3],
) {
  set_time_limit(120s)
  dealt = Market(square, seed)
  exits = heard_in(dealt, tries[..square.exits_allowed])
  var drawn = everywhere, expected = List<Cross>()
  for bolt, print in deduction.telling_bolts(dealt.gossip) {
    stall = dealt.bolts.find(print) else panic("every bolt is somewhere")
    if not is_crossed[bolt] {
      drawn.toggle(bolt, stall)
    } else if inquiry.answer(dealt.gossip, exits, bolt, stall) is :must(_) {
      expected.push(Cross { bolt, stall })
    }
  }

  expect found(dealt.gossip, exits, drawn) == expected
}
