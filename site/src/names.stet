// The people of the market.
import ./rules/plan { Gap, Stall }

pub const queen = "Nana Victoire"

// They stand in alphabetical order, so that a name in the notebook is easy to find in the square.
const rivals: List<Text> = [
  "Ama", "Bisi", "Coco", "Dede", "Efua", "Fatou", "Gifty", "Hawa", "Ife", "Jojo", "Kemi", "Lami",
  "Mansa",
]

pub fn rival(stall: Stall) -> Text { rivals[stall] }
pub fn pair(gap: Gap) -> Text { "{rival(gap.one)} and {rival(gap.other)}" }
