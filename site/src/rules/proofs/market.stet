// Why every palette sets the same puzzle.
part of market

spec fn are_alike(a: Sketch, b: Sketch) -> Bool { a.0 == b.0 or a.1 == b.1 }

proof fn painting_keeps_likeness(palette: Palette, a: Sketch, b: Sketch) {
  spec one = palette.print_of(a)
  spec other = palette.print_of(b)
  claim (one.dye == other.dye or one.motif == other.motif) == are_alike(a, b)
  claim (one == other) == (a == b)
}

// These are like no cloth and no threat, and there are enough for the other stalls. Noon has just
// nine, and needs them all.
spec fn spare_sketches(square: Square) -> [Sketch] {
  if square == :noon {
    [(4, 4), (4, 5), (4, 6), (5, 4), (5, 5), (5, 6), (6, 4), (6, 5), (6, 6)]
  } else {
    [(4, 4), (4, 5), (4, 6), (5, 4), (5, 5), (5, 6), (6, 4), (6, 5), (6, 6), (3, 3)]
  }
}

proof fn there_are_enough_spares(
  square: Square,
  palette: Palette,
  cloths: [Print],
  threats: [Print],
  spares: [Print],
) {
  require palette.paints(cloth_sketches(square), cloths)
  require palette.paints(threat_sketches(square), threats)
  require every print: Print { spares.has(print) == is_unlike(print, cloths + threats) }
  claim threats.size + spares.size >= square.plan().blocks.size

  sketches = spare_sketches(square)
  prove sketches.all_distinct(sketch => sketch)
  painted_distinct(palette, sketches)
  prove every sketch in sketches { spares.has(palette.print_of(sketch)) } by {
    prove every other in cloth_sketches(square) { not are_alike(sketch, other) }
    prove every other in threat_sketches(square) { not are_alike(sketch, other) }
    painted_unlike(palette, sketch, cloth_sketches(square), cloths)
    painted_unlike(palette, sketch, threat_sketches(square), threats)
    prove is_unlike(palette.print_of(sketch), cloths + threats)
  }

  pigeonhole(sketches, sketch => palette.print_of(sketch), spares)
}

proof fn painted_distinct(palette: Palette, sketches: [Sketch]) {
  require sketches.all_distinct(sketch => sketch)
  claim sketches.all_distinct(sketch => palette.print_of(sketch))
}

proof fn painted_unlike(palette: Palette, sketch: Sketch, others: [Sketch], prints: [Print]) {
  require palette.paints(others, prints), every other in others { not are_alike(sketch, other) }
  claim is_unlike(palette.print_of(sketch), prints)
}

proof fn sketches_set_the_puzzle(
  gossip: Gossip,
  palette: Palette,
  threats: [Print],
  harmless: [Print],
) {
  require palette.paints(cloth_sketches(gossip.square), gossip.cloths)
  require palette.paints(threat_sketches(gossip.square), threats)
  require every bolt in harmless { is_unlike(bolt, gossip.cloths) and is_unlike(bolt, threats) }
  require harmless.all_distinct(bolt => bolt)
  require gossip.stock == threats + harmless
    and gossip.stock.size == gossip.square.plan().blocks.size
  claim gossip.sets_the_usual_puzzle()

  square = gossip.square
  prove gossip.cloths.size == cloth_count(square)
  prove gossip.stock[0] == gossip.cloths[0]
  prove threat_sketches(square).all_distinct(sketch => sketch)
  painted_distinct(palette, threat_sketches(square))
  prove threats.all_distinct(bolt => bolt)
  prove gossip.stock.all_distinct(bolt => bolt)
  prove every c, cloth in gossip.cloths {
    every b, bolt in gossip.stock {
      (bolt.dye == cloth.dye or bolt.motif == cloth.motif) == is_feared(square, c, b)
    }
  } by {
    if b < threats.size {
      painting_keeps_likeness(palette, threat_sketches(square)[b], cloth_sketches(square)[c])
      prove are_alike(threat_sketches(square)[b], cloth_sketches(square)[c])
        == is_feared(square, c, b)
    } else {
      prove is_unlike(harmless[b - threats.size], gossip.cloths)
      prove not is_feared(square, c, b)
    }
  }
}
