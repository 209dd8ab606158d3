[
  {
    "square": "morning",
    "seed": 2027,
    "moves": [
      {"cloth": {"dye": "scarlet", "motif": "fans"}, "steps": [1, 19, 18, 17, 21]},
      {"cloth": {"dye": "pink", "motif": "keys"}, "steps": [2, 3, 4, 7, 6, 8, 24]},
      {"cloth": {"dye": "pink", "motif": "fans"}, "steps": [20, 18, 17, 15, 14, 23]}
    ],
    "chalked": [6, 0]
  },
  {
    "square": "noon",
    "seed": 2027,
    "moves": [
      {"cloth": {"dye": "violet", "motif": "suns"}, "steps": [5, 12, 17, 15, 22]},
      {"cloth": {"dye": "turquoise", "motif": "fans"}, "steps": [6, 7, 13, 12, 10, 11, 4, 20]},
      {"cloth": {"dye": "scarlet", "motif": "cowries"}, "steps": [2, 3, 5, 7, 9, 21]}
    ],
    "accused": 4,
    "chalked": []
  },
  {
    "square": "dusk",
    "seed": 2027,
    "moves": [
      {"cloth": {"dye": "scarlet", "motif": "keys"}, "steps": [8, 9, 3, 4, 18, 23, 22, 25, 24, 27, 36, 43]},
      {"cloth": {"dye": "pink", "motif": "cowries"}, "steps": [10, 11, 12, 13, 24, 27, 36, 43]},
      {"cloth": {"dye": "indigo", "motif": "fans"}, "steps": [7, 2, 1, 6, 5, 4, 18, 19, 33, 32, 31, 42]},
      {"cloth": {"dye": "indigo", "motif": "keys"}, "steps": [10, 11, 14, 15, 16, 17, 26, 30, 38, 39, 36, 43]},
      {"cloth": {"dye": "indigo", "motif": "fans"}, "steps": [7, 2, 1, 6, 5, 21, 20, 19, 33, 32, 31, 23, 22, 25, 34, 37, 36, 43]}
    ],
    "accused": 5,
    "chalked": [1, 2]
  }
]
