// Your niece's answer about a stall, in her own words.
import ./names
import ./rules/deduction { Placing, TellingBolt }
import ./rules/inquiry { Answer }
import ./rules/market { Gossip }
import ./rules/prints { Print }
import ./rules/queen { Exit }
import ./rules/reasons { Branch, Clash, DeadEnd, Need, Silence, Source, Spot, bolts_of, stalls_of }

// `finding` is one sentence, and `because` backs it up.
pub data Words { finding: Text, because: Text }

pub fn words(answered: Answer, asked: Spot, gossip: Gossip, exits: [Exit]) -> Words {
  case = Case { asked, bolts: deduction.telling_bolts(gossip), exits }
  (bolt, rival) = (capitalized(case.name(asked.bolt)), names.rival(asked.stall))
  match answered {
    :could(placing) => Words { finding: "{bolt} could be at {rival}.", because: case.fit(placing) }
    :must(placing) => Words { finding: "{bolt} must be at {rival}.", because: case.fit(placing) }
    :cannot(evidence) => Words {
      finding: "{bolt} can’t be at {rival}, by {exit_numbers(evidence)}.",
      because: case.explanation(reasons.against(asked, gossip, exits, evidence)),
    }
  }
}

type Case { asked: Spot, bolts: List<Print>, exits: [Exit] }

fn Case.name(self, bolt: TellingBolt) -> Text { names.bolt(@bolts, bolt) }

fn Case.fit(self, placing: Placing) -> Text {
  places =
    List.filled_by(@bolts.size, bolt => "{@name(bolt)} at {names.rival(placing.stalls[bolt])}")
  "This fits all that we’ve heard: {names.series(places, "and")}."
}

fn Case.explanation(self, found: reasons.Reasons) -> Text {
  (bolt, rival) = (@name(@asked.bolt), names.rival(@asked.stall))
  steps = match found {
    :silence(exit) => {
      cloth = @exits[exit].cloth.name()
      "Then in exit {exit + 1}, with {cloth}, she’d have cried out as you passed {rival}. But she was silent there."
    }
    :crossed(need) if stalls_of(need.spots) == [@asked.stall] =>
      "{@demand(need)} But {rival} would have {bolt}, and no rival hides two bolts."
    :crossed(need) => "{@demand(need)} But no bolt can be in two places."
    :argued(needs, silences, clash) => {
      sentences = needs.map(need => @demand(need)) + silences.map(silence => @denial(silence))
      (sentences + @conclusion(clash)).join(" ")
    }
  }

  "Suppose that {rival} had {bolt}. {steps}"
}

// Such as "the twin or emerald fans at Ama or Bisi".
fn Case.spots_named(self, spots: [Spot], word: Str) -> Text {
  bolts = names.series(bolts_of(spots).map(bolt => @name(bolt)), word)
  "{bolts} at {names.rivals_in(stalls_of(spots), word)}"
}

fn Case.demand(self, need: Need) -> Text {
  match need.source {
    :listed(bolt) => "{capitalized(@name(bolt))} would have to be at some other stall."
    :cry(index) => {
      exit = @exits[index]
      gap = exit.cry_gap() else panic("only a cry needs a cause")
      excuse = match [gap.one, gap.other].filter(it => not stalls_of(need.spots).has(it)) {
        [stall] if exit.finding(stall) == :silence =>
          ", since she’d been silent at {names.rival(stall)}"
        [stall] => ", since {names.rival(stall)} would have {@name(@asked.bolt)}"
        else => ""
      }

      "Exit {index + 1}’s cry would need {@spots_named(need.spots, "or")}{excuse}."
    }
  }
}

fn Case.denial(self, silence: Silence) -> Text {
  "Exit {silence.exit + 1}’s silence rules out {@spots_named(silence.spots, "and")}."
}

fn Case.conclusion(self, clash: Clash) -> List<Text> {
  match clash {
    :plain(end) => ["So {@dead_end(end)}.", "But {objection(end)}."]
    :crowded(spots) => [
      "So it would take both {@spots_named(spots, "and")}.",
      "But no rival hides two bolts.",
    ]
    :branching(source, branches) => {
      objections = Set.of(branches.map(branch => objection(branch.end))).keys()
      branches.map(branch => @attempt(source, branch)) + ["But {objections.join(", and ")}."]
    }
  }
}

fn Case.attempt(self, source: Source, branch: Branch) -> Text {
  (bolt, stalls) = (@name(branch.bolt), names.rivals_in(branch.stalls, "or"))
  match source {
    :cry(exit) => "If exit {exit + 1}’s cry was for {bolt} at {stalls}, {@dead_end(branch.end)}."
    :listed(_) => "If the place left for {bolt} was at {stalls}, {@dead_end(branch.end)}."
  }
}

table objection(end: DeadEnd) -> Text {
  :unmet(:cry(_))    => "she never bluffs"
  :unmet(:listed(_)) => "every bolt on the list is somewhere"
  :torn(_, _)        => "no bolt can be in two places"
}

fn Case.dead_end(self, end: DeadEnd) -> Text {
  match end {
    :unmet(:cry(exit)) => "nothing would be left to explain exit {exit + 1}’s cry"
    :unmet(:listed(bolt)) => "there would be nowhere left for {@name(bolt)}"
    :torn(bolt, places) => {
      wheres = places.map(stalls => "at {names.rivals_in(stalls, "or")}")
      "{@name(bolt)} would have to be {wheres.join(", and also ")}"
    }
  }
}

fn exit_numbers(evidence: [Int]) -> Text {
  numbers = names.series(evidence.map(index => "{index + 1}"), "and")
  if evidence.size == 1 { "exit {numbers}" } else { "exits {numbers}" }
}

fn capitalized(words: Str) -> Text { words[..1].upper_ascii() + words[1..] }
