[
  {
    "markets": ["morning-41139", "morning-54243"],
    "rival": "Coco",
    "exits": [
      ["pink swallows", [2, 3, 4, 1, 19, 18, 17, 21]],
      ["turquoise fans", [2, 3, 5, 6, 7, 10, 9, 8, 24]]
    ]
  },
  {
    "markets": ["noon-284866", "noon-489994"],
    "rival": "Ife",
    "exits": [
      ["pink fish", [5, 3, 4, 20]],
      ["pink swallows", [5, 3, 10, 12, 13, 18, 23]]
    ]
  },
  {
    "markets": ["dusk-20713", "dusk-70609"],
    "rival": "Dede",
    "exits": [
      ["gold fans", [10, 11, 14, 15, 16, 28, 29, 30, 26, 27, 36, 43]],
      ["gold fans", [10, 11, 14, 15, 16, 17, 26, 27, 36, 43]]
    ]
  }
]
