// Why every palette sets the same puzzle.
part of market

// These are like no cloth and no telling bolt, and there are enough for the other stalls. Noon has
// just nine, and needs them all.
spec fn spare_sketches(square: Square) -> [Sketch] {
  if square == :noon {
    [(4, 4), (4, 5), (4, 6), (5, 4), (5, 5), (5, 6), (6, 4), (6, 5), (6, 6)]
  } else {
    [(4, 4), (4, 5), (4, 6), (5, 4), (5, 5), (5, 6), (6, 4), (6, 5), (6, 6), (3, 3)]
  }
}

proof fn there_are_enough_spares(
  square: Square,
  palette: Palette,
  cloths: [Print],
  telling: [Print],
  spares: [Print],
) {
  require palette.paints(cloth_sketches(square), cloths)
  require palette.paints(telling_sketches(square), telling)
  require every print: Print { spares.has(print) == is_unlike(print, cloths + telling) }
  claim telling.size + spares.size >= square.plan().blocks.size

  // Each of these sketches is painted as a different spare.
  pigeonhole(spare_sketches(square), sketch => palette.print_of(sketch), spares)
}

// A palette repeats no color or motif, so two prints are alike just when their sketches are.
proof fn sketches_set_the_puzzle(
  gossip: Gossip,
  palette: Palette,
  telling: [Print],
  harmless: [Print],
) {
  require palette.paints(cloth_sketches(gossip.square), gossip.cloths)
  require palette.paints(telling_sketches(gossip.square), telling)
  require every bolt in harmless { is_unlike(bolt, gossip.cloths) and is_unlike(bolt, telling) }
  require harmless.all_distinct(bolt => bolt)
  require gossip.stock == telling + harmless
    and gossip.stock.size == gossip.square.plan().blocks.size
  claim gossip.sets_the_usual_puzzle()
}
