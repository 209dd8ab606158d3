import ./rules/helpers { dusk_seven, noon_exits, random_game, short_way }
import ./rules/market { Market, Seed }
import ./rules/squares { Square }

const noon = Market(:noon, 1).gossip

// Gives her sentences one by one.
fn said(gossip: Gossip, exits: [Exit], bolt: TellingBolt, rival: Str) -> List<Text> {
  stall =
    gossip.square.plan().stalls().find_where(it => names.rival(it) == rival) else panic("who?")
  spoken = words(inquiry.answer(gossip, exits, bolt, stall), Spot { bolt, stall }, gossip, exits)
  "{spoken.finding} {spoken.because}".replace(". ", ".\n").lines().map(line => "{line}")
}

fn said_after_five(square: Square, seed: Seed, bolt: TellingBolt, rival: Str) -> List<Text> {
  played = random_game(square, seed, 5).replayed()
  said(played.market.gossip, played.exits, bolt, rival)
}

test "a silence at the stall itself" {
  expect said(noon, noon_exits([("violet fans", short_way)]), 0, "Bisi") == [
    "The twin can’t be at Bisi, by exit 1.",
    "Suppose that Bisi had the twin.",
    "Then in exit 1, with violet fans, she’d have cried out as you passed Bisi.",
    "But she was silent there.",
  ]
}

test "a cry that needs the stall for another bolt, or the bolt at another stall" {
  expect said(noon, noon_exits([("violet fans", short_way)]), 2, "Fatou") == [
    "Scarlet cowries can’t be at Fatou, by exit 1.",
    "Suppose that Fatou had scarlet cowries.",
    "Exit 1’s cry would need the twin or emerald fans at Fatou, since she’d been silent at Bisi.",
    "But Fatou would have scarlet cowries, and no rival hides two bolts.",
  ]
  expect said(noon, noon_exits([("emerald fish", "SSWSS")]), 1, "Ama") == [
    "Emerald fans can’t be at Ama, by exit 1.",
    "Suppose that Ama had emerald fans.",
    "Exit 1’s cry would need emerald fans at Jojo, since she’d been silent at Fatou.",
    "But no bolt can be in two places.",
  ]
}

test "a cry whose other causes are ruled out by silences" {
  cloths: List<Text> = ["scarlet fans", "scarlet fans", "emerald fish", "gold cowries"]
  exits = noon_exits(cloths.map(cloth => (cloth, short_way)))
  expect said(noon, exits, 0, "Lami") == [
    "The twin can’t be at Lami, by exits 1, 3 and 4.",
    "Suppose that Lami had the twin.",
    "Exit 1’s cry would need emerald fans or scarlet cowries at Fatou, since she’d been silent at Bisi.",
    "Exit 3’s silence rules out emerald fans at Fatou.",
    "Exit 4’s silence rules out scarlet cowries at Fatou.",
    "So nothing would be left to explain exit 1’s cry.",
    "But she never bluffs.",
  ]
  expect said(noon, exits, 0, "Fatou") == [
    "The twin must be at Fatou.",
    "This fits all that we’ve heard: the twin at Fatou, emerald fans at Dede and scarlet cowries at Gifty.",
  ]
}

test "silences that leave a look-alike nowhere else" {
  exits = noon_exits([("emerald fish", "WSSWNW"), ("emerald fish", "ESSSS")])
  expect said(noon, exits, 0, "Jojo") == [
    "The twin can’t be at Jojo, by exits 1 and 2.",
    "Suppose that Jojo had the twin.",
    "Emerald fans would have to be at some other stall.",
    "Exit 1’s silence rules out emerald fans at Ama, Bisi, Efua, Fatou and Ife.",
    "Exit 2’s silence rules out emerald fans at Coco, Dede, Gifty, Hawa, Kemi and Lami.",
    "So there would be nowhere left for emerald fans.",
    "But every bolt on the list is somewhere.",
  ]
}

test "two cries that need one bolt in two places" {
  (gossip, exits) = dusk_seven()
  expect said(gossip, exits, 0, "Mansa") == [
    "The twin can’t be at Mansa, by exits 1 and 2.",
    "Suppose that Mansa had the twin.",
    "Exit 1’s cry would need indigo suns at Bisi or Coco.",
    "Exit 2’s cry would need indigo suns at Hawa, since she’d been silent at Lami.",
    "So indigo suns would have to be at Bisi or Coco, and also at Hawa.",
    "But no bolt can be in two places.",
  ]
}

test "two cries that need two bolts at one stall" {
  expect said_after_five(:dusk, 2216, 0, "Efua")[2..] == [
    "Exit 2’s cry would need violet cowries at Bisi or Coco.",
    "Exit 3’s cry would need turquoise fish at Bisi or Coco.",
    "Exit 1’s silence rules out turquoise fish at Coco.",
    "Exit 4’s silence rules out violet cowries at Coco.",
    "So it would take both violet cowries and turquoise fish at Bisi.",
    "But no rival hides two bolts.",
  ]
}

test "a cry with two causes, each of which leads nowhere" {
  expect said_after_five(:dusk, 764, 0, "Ife")[2..] == [
    "Exit 1’s cry would need emerald cowries or indigo fish at Mansa, since Ife would have the twin.",
    "Exit 3’s cry would need emerald cowries at Coco or Dede.",
    "Exit 5’s cry would need indigo fish at Bisi or Coco.",
    "If exit 1’s cry was for emerald cowries at Mansa, nothing would be left to explain exit 3’s cry.",
    "If exit 1’s cry was for indigo fish at Mansa, nothing would be left to explain exit 5’s cry.",
    "But she never bluffs.",
  ]
}

test "a bolt with one place left, which two cries need for the other" {
  branch = Branch { bolt: 1, stalls: [5], end: :torn(2, [[1], [9]]) }
  case = Case { asked: Spot { bolt: 0, stall: 0 }, bolts: noon.stock[..3], exits: [] }
  expect case.conclusion(:branching(:listed(1), [branch])) == [
    "If the place left for emerald fans was at Fatou, scarlet cowries would have to be at Bisi, and also at Jojo.",
    "But no bolt can be in two places.",
  ]
}

test "she has words for any question, and says what each exit of her evidence shows" (
  square: Square,
  seed: Seed,
) {
  set_time_limit(120s)
  played = random_game(square, seed, square.exits_allowed).replayed()
  gossip = played.market.gossip
  bolt = seed % deduction.telling_bolts(gossip).size
  for stall in 0..gossip.stock.size {
    answered = inquiry.answer(gossip, played.exits, bolt, stall)
    because = words(answered, Spot { bolt, stall }, gossip, played.exits).because.lower_ascii()
    evidence: List<Int> = if answered is :cannot(exits) { exits } else { [] }
    for index in 0..5 {
      expect because.contains("exit {index + 1}") == evidence.has(index)
    }
  }
}
