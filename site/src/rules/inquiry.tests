import ./helpers { Rehearsal, dusk_seven, heard_in, noon_exits, short_way }
import ./market { Market, Seed }
import ./squares { Square }

const noon = Market(:noon, 1).gossip

// Exits are counted from 1 here, as the notebook counts them.
fn told(answered: Answer) -> Text {
  match answered {
    :could(placing) => "could: {placing.stalls.map(initial).join("")}"
    :must(placing) => "must: {placing.stalls.map(initial).join("")}"
    :cannot(evidence) => "cannot: {evidence.map(index => "{index + 1}").join("")}"
  }
}

const initials = "ABCDEFGHIJKLM"

fn initial(stall: Stall) -> Text { initials[stall..stall + 1] }

fn ask(gossip: Gossip, exits: [Exit], bolt: TellingBolt, rival: Str) -> Text {
  told(answer(gossip, exits, bolt, initials.find_bytes(rival[..1]) else panic("no such rival")))
}

test "before any exit, the other bolts are with the first rivals who are free" {
  morning = Market(:morning, 1).gossip
  expect ask(morning, [], 0, "Hawa") == "could: HA" and ask(morning, [], 0, "Ama") == "could: AB"
  expect ask(noon, [], 2, "Ama") == "could: BCA"
}

test "one cry and its silences" {
  exits = noon_exits([("violet fans", short_way)])
  expect ask(noon, exits, 0, "Bisi") == "cannot: 1" and ask(noon, exits, 0, "Ama") == "could: AFB"
  expect ask(noon, exits, 2, "Bisi") == "could: AFB" and ask(noon, exits, 2, "Fatou") == "cannot: 1"
}

test "an exit that repeats an earlier one is never evidence" {
  cloths: List<Text> = ["scarlet fans", "scarlet fans", "emerald fish", "gold cowries"]
  exits = noon_exits(cloths.map(cloth => (cloth, short_way)))
  expect ask(noon, exits, 0, "Fatou") == "must: FDG"
    and ask(noon, exits, 0, "Lami") == "cannot: 134"
  expect ask(noon, exits, 1, "Bisi") == "cannot: 1"
}

test "silences alone can place a look-alike" {
  exits = noon_exits([("emerald fish", "WSSWNW"), ("emerald fish", "ESSSS")])
  expect ask(noon, exits, 1, "Jojo") == "must: AJB" and ask(noon, exits, 0, "Jojo") == "cannot: 12"
}

test "two cries rule out a stall that was never passed" {
  (gossip, exits) = dusk_seven()
  expect ask(gossip, exits, 0, "Mansa") == "cannot: 12"
    and ask(gossip, exits, 0, "Coco") == "could: CHA"
  expect ask(gossip, exits, 2, "Hawa") == "cannot: 2"
}

// The model follows README.md's words. It deals out whole markets, and has the queen hear each
// exit again. `breaks` has a bit for each exit that would have gone differently.
type Deal { places: List<Stall>, breaks: Int }

fn every_deal(gossip: Gossip, exits: [Exit]) -> List<Deal> {
  telling = gossip.stock.filter(bolt => bolt.resembles(gossip.finest()))
  var deals = List<Deal>()
  for number in 0..gossip.stock.size.pow(telling.size) {
    places =
      List.filled_by(telling.size, i => number / gossip.stock.size.pow(i) % gossip.stock.size)
    if Set.of(places).size < places.size { continue }
    var bolts = gossip.stock.filter(bolt => not telling.has(bolt)), breaks = 0
    for stall in 0..gossip.stock.size {
      if places.find(stall) is some(i) { bolts.insert(stall, telling[i]) }
    }

    for i, exit in exits {
      if Exit(exit.cloth, exit.route, bolts).call != exit.call { breaks += 1 << i }
    }

    deals.push(Deal { places, breaks })
  }

  deals
}

fn modeled(gossip: Gossip, exits: [Exit], deals: [Deal], bolt: Int, stall: Stall) -> Text {
  there = deals.filter(deal => deal.places[bolt] == stall)
  if there.filter(deal => deal.breaks == 0).map(deal => deal.places).min() is some(first) {
    is_open = deals.any(deal => deal.breaks == 0 and deal.places[bolt] != stall)
    return "{if is_open { "could" } else { "must" }}: {first.map(initial).join("")}"
  }

  for i, exit in exits {
    if exit.finding(stall) == :silence and exit.cloth.resembles(gossip.stock[bolt]) {
      return "cannot: {i + 1}"
    }
  }

  enough = List
    .filled_by(1 << exits.size, set => set)
    .filter(set => there.all(deal => (deal.breaks & set) != 0))
  numbers = enough.map(
    set => List.filled_by(5, i => i).filter(i => (set & (1 << i)) != 0).map(i => "{i + 1}").join("")
  )
  "cannot: {numbers.min_by(it => (it.size, it[..])) else "?"}"
}

test "after any exits, every answer is the model's, and the truth is never denied" (
  square: Square,
  seed: Seed,
  tries: [Rehearsal; 5],
) {
  set_time_limit(120s)
  dealt = Market(square, seed)
  exits = heard_in(dealt, tries[..square.exits_allowed - seed % 3])
  deals = every_deal(dealt.gossip, exits)
  bolt = seed / 3 % deals[0].places.size
  for stall, hidden in dealt.bolts {
    said = told(answer(dealt.gossip, exits, bolt, stall))
    expect said == modeled(dealt.gossip, exits, deals, bolt, stall)
    expect not said.starts_with(if hidden == dealt.gossip.stock[bolt] { "cannot" } else { "must" })
  }
}
