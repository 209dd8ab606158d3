import ./helpers { noon_route }

const cloth = Print { dye: :indigo, motif: :fish }
const same_dye = Print { dye: :indigo, motif: :keys }
const same_motif = Print { dye: :gold, motif: :fish }

// This route passes the gaps 1|2, 5|6, 5|9 and 8|9, and then leaves.
fn exit_past(hidden: [(Stall, Print)], directions: Str = "SSWSS") -> Exit {
  var bolts = List.filled(12, Print { dye: :pink, motif: :suns })
  for (stall, bolt) in hidden { bolts[stall] = bolt }
  Exit(cloth, noon_route(directions), bolts)
}

test "she cries at the color, the motif or both, on either side" {
  expect exit_past([(5, same_dye)]).call == 1
  expect exit_past([(6, same_motif)]).call == 1
  expect exit_past([(8, cloth)]).call == 3
}

test "she cries at the first threat, though the twin is further on" {
  expect exit_past([(2, same_motif), (9, cloth)]).cry_gap() == Gap { one: 1, other: 2 }
}

test "she's silent about stalls that you don't pass, or pass only along the wall" {
  expect exit_past([(3, cloth)]).call is none
  expect exit_past([(0, cloth), (1, same_dye)], directions: "WWSW").call is none
}

test "an exit tells of the stalls before the cry, and nothing of those beyond it" {
  exit = exit_past([(9, same_dye)])
  expect [1, 2, 5, 6].all(stall => exit.finding(stall) == :silence)
  expect exit.finding(9) == :cry
  expect exit.finding(8) is none and exit.finding(0) is none
  expect exit_past([], directions: "WWSW").finding(0) is none
}
