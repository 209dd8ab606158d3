// Which market is meant. A link spells this as "noon-12".
import json { Json }
import ./market { Seed }
import ./squares { Square }

pub data MarketName { square: Square, seed: Seed }
pub MarketName is Json

// The next market in the same square, going round after the last.
pub fn MarketName.next(self) -> MarketName { MarketName { ..self, seed: market.next_seed(@seed) } }

pub fn parse(link: Str) -> MarketName? {
  (square, some(seed)) = link.cut('-') else return none
  MarketName { square: try Square.from_name(square), seed: try Seed.of(try seed.to_int()) }
}

expect parse("noon-12") == MarketName { square: :noon, seed: 12 }
expect parse(each("", "noon", "noon-0", "noon-1000000", "night-1", "noon--1")) is none
