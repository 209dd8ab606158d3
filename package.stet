stet 56 sha384:658c0ceddce032c2ec93ad0d6c2df790ca35b82e3f3ce2910de0543e517042ed50e513aa28f6096ac7d51be6bb79e9c1

// The sites that the page may load from or send to. It checks each address against this as it runs (stet doc NEEDS, Pages).
limits site
  may connect to self
  // A view could otherwise learn where the bolts are, by playing on in a copy of the game.
  only site/src/play, site/src/rules/ may use site/src/rules/game.Game.storm_off, site/src/rules/game.Game.stride_to, site/src/rules/game.Game.unveiled, site/src/rules/visit.Visit.replayed
  // Nor may the page ask a market anything new, since the answer could give a bolt away.
  only site/src/rules/ may use site/src/rules/market.stet except site/src/rules/market.Market.new, site/src/rules/market.Gossip.finest
  // These may give other numbers in a later Stet, which would change what links and saves mean.
  only site/src/art/skyline may use random.Rng.between, random.Rng.chance

ui site/
