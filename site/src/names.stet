// The people of the market, and the bolts that they speak of.
import ./rules/deduction { TellingBolt, twin }
import ./rules/plan { Gap, Stall }
import ./rules/prints { Print }

pub const queen = "Nana Victoire"

// They stand in alphabetical order, so that a name in the notebook is easy to find in the square.
const rivals: List<Text> = [
  "Ama", "Bisi", "Coco", "Dede", "Efua", "Fatou", "Gifty", "Hawa", "Ife", "Jojo", "Kemi", "Lami",
  "Mansa",
]

pub fn rival(stall: Stall) -> Text { rivals[stall] }
pub fn pair(gap: Gap) -> Text { "{rival(gap.one)} and {rival(gap.other)}" }

pub fn bolt(telling_bolts: [Print], which: TellingBolt) -> Text {
  if which == twin { "the twin" } else { telling_bolts[which].name() }
}

// Such as "Ama, Bisi or Coco".
pub fn rivals_in(stalls: [Stall], word: Str) -> Text { series(stalls.map(rival), word) }

pub fn series(items: [Text], word: Str) -> Text {
  if items.size <= 1 { return items.join("") }
  "{items[..items.size - 1].join(", ")} {word} {items[items.size - 1]}"
}
