// What's said in the market. A line depends only on what the player already knows, so its wording
// gives nothing away. `turn` picks among them, and none repeats within a game.
import ./names
import ./rules/plan { Gap, Stall }
import ./rules/prints { Print }

fn pick(choices: [Text], turn: Int) -> Text { choices[turn % choices.size] }

pub fn greeting(finest: Print, turn: Int) -> Text {
  pick(
    [
      "A wedding! Then it must be the {finest.name()}. Sit, my darling. Why tire those lovely feet on other stalls?",
      "The {finest.name()}? You have a bishop’s taste. Let us hope that you have a bishop’s purse.",
      "Ministers’ wives have wept for these {finest.name()}. For you, my darling, the very same price.",
    ],
    turn,
  )
}

pub fn outrage(cloth: Print, turn: Int) -> Text {
  pick(
    [
      "For {cloth.name()}? I asked the price of the cloth, not of the stall!",
      "An outrage! Are the {cloth.motif.name} going to university?",
      "At that price it should cook for the guests. Good day, madam!",
      "My ancestors heard that figure, and they have asked me to leave.",
      "I have seen better {cloth.dye.name} on a bus. I am going!",
      "It’s a wedding, madam, not a coronation. Farewell for ever!",
      "Robbery! And without even the courtesy of a mask!",
      "For that I could buy the groom. Watch me walk!",
    ],
    turn,
  )
}

pub fn shout(turn: Int) -> Text {
  pick(
    [
      "Come back!", "Wait, wait!", "My sister!", "Stop there!", "Ei! Ei! Ei!", "Not that way!",
      "My heart!",
    ],
    turn,
  )
}

pub fn protest(gap: Gap, turn: Int) -> Text {
  rivals = names.pair(gap)
  pick(
    [
      "{rivals}? Their colors run faster than their husbands!",
      "Would you have me buried before the wedding? Step away from {rivals}!",
      "I taught {rivals} how to fold, and they still can’t do it!",
      "Whatever {rivals} show you, it was a curtain yesterday!",
      "I carried your mother’s train, and you stroll up to {rivals}?",
      "The very moths have left {rivals}, and written to complain!",
      "That was a joke price, a price between friends! Don’t so much as greet {rivals}!",
      "Bring me water! Bring me a chair! My own customer, between {rivals}!",
      "{rivals} measure a yard with their elbows bent!",
    ],
    turn,
  )
}

pub fn indifference(turn: Int) -> Text {
  pick(
    [
      "She watches you all the way to the gate, and peels an orange.",
      "Not a word. She has found something of interest on a fingernail.",
      "She counts her bangles. Then she counts them again.",
      "She yawns like a lioness. You come back for your umbrella.",
      "She hums a hymn, all six verses, and lets you go.",
    ],
    turn,
  )
}

pub fn challenge(stall: Stall) -> Text {
  "Keep it, madam. I believe that {names.rival(stall)} has something to show me."
}

pub fn salute(stall: Stall, turn: Int) -> Text {
  rival = names.rival(stall)
  pick(
    [
      "Not one more step toward {rival}! In forty years, nobody has read me so. Sit beside me, my equal.",
      "Leave {rival} in peace, you magnificent crocodile. Today this market has two queens.",
      "So you know about {rival}. I salute you, as one queen to another. Am I invited?",
    ],
    turn,
  )
}

pub fn gloat(stall: Stall, bolt: Print, turn: Int) -> Text {
  rival = names.rival(stall)
  pick(
    [
      "Do give {rival} my love. Such brave {bolt.name()}! My price, I think you remember.",
      "To a wedding, in {rival}’s {bolt.name()}? Come, my darling. Bring the whole purse.",
    ],
    turn,
  )
}
