// A game as it's saved. Only the player's moves are kept, and they're played again through the
// rules, so nothing that's been saved can make the queen bluff or add an exit.
import json { Json }
import ./chalk { Chalk, Cross }
import ./deduction { twin }
import ./game { Game }
import ./market { Market, Seed }
import ./market_name { MarketName }
import ./plan { Junction, Stall }
import ./prints { Print }
import ./route { Route }
import ./squares { Square }

pub data Move { cloth: Print, steps: List<Junction> }

pub data Visit {
  square: Square,
  seed: Seed,
  moves: List<Move> = [],
  accused: Stall? = none,
  // The twin's crosses are kept apart, since older saves have only those.
  chalked: List<Stall> = [],
  lookalike_chalk: List<Cross> = [],
  // This counts only if the lists above are empty and there's no stride, so ask `status`.
  is_wiped: Bool = false,
}

pub Move is Json

pub Visit is Json {
  is_wiped as "is_washed"
  removed = ["is_forgotten"]
}

pub type Status =
  // It has an exit, a stride or a cross.
  | played
  // A move left nothing here, by a wash or by rubbing out the last cross. Other tabs follow suit.
  | wiped
  // It's only a name, since the market was just opened, or was dropped to make room. That says
  // nothing of the game, so a tab that has one keeps it.
  | empty

pub fn Visit.status(self) -> Status {
  has_chalk = not @chalked.is_empty() or not @lookalike_chalk.is_empty()
  if not @moves.is_empty() or @accused is not none or has_chalk { return :played }
  if @is_wiped { :wiped } else { :empty }
}

// What a move leaves.
pub fn Visit.of(played: Game, drawn: Chalk) -> Visit {
  claim every cross: Cross {
    result.chalk().crosses.has(cross) == drawn.crosses.has(cross)
  }

  spec is_bare = played.exits.size == 0 and played.accused is none and drawn.crosses.size == 0
  claim result.status() == if is_bare { Status.wiped } else { Status.played }
  claim result.is_wiped == is_bare

  var left = Visit {
    square: played.market.gossip.square,
    seed: played.market.seed,
    moves: played.exits.map(exit => Move { cloth: exit.cloth, steps: exit.route.stops[1..] }),
    accused: played.accused,
    chalked: drawn.crosses.filter(cross => cross.bolt == twin).map(cross => cross.stall),
    lookalike_chalk: drawn.crosses.filter(cross => cross.bolt != twin),
  }

  left.is_wiped = left.status() != :played
  left
}

pub fn Visit.empty(name: MarketName) -> Visit { Visit { square: name.square, seed: name.seed } }

pub fn Visit.chalk(self) -> Chalk {
  Chalk(@chalked.map(stall => Cross { bolt: twin, stall }) + @lookalike_chalk)
}

pub fn Visit.name(self) -> MarketName { MarketName { square: @square, seed: @seed } }

// Moves that the rules refuse are left out.
pub fn Visit.replayed(self) -> Game {
  claim result.market.gossip.square == @square and result.market.seed == @seed

  var played = Game(Market(@square, @seed))
  for move in @moves {
    var path = Route(@square)
    if move.steps.all(step => path.step(step)) { _ = played.storm_off(move.cloth, path) }
  }

  if @accused is some(stall) { played.stride_to(stall) }
  played
}

// Reads a saved list, and leaves out any entry that can't be read. It's the call of `decode_saved`
// that has Stet check changes to Visit against saved/.
pub fn parse_list(text: Str) -> List<Visit>? {
  json.decode_saved<List<Visit>>(text) catch _ {
    entries = try json.try_decode<List<json.RawJson>>(text)
    entries.filter_map(entry => json.try_decode<Visit>(entry.text()))
  }
}
