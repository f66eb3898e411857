{
  "sounds": [
    {"alike": ["c", "k", "ck"]},
    {"alike": ["kw", "qu"]},
    {"alike": ["f", "ph"]},
    {"alike": ["s", "z"]},
    {"alike": ["x", "ks", "cks"]},
    {"alike": ["u", "oo"]},
    {"alike": ["ite", "ight", "yte"]},
    {"alike": ["er", "r", "a"], "at": "end"}
  ],
  "spellings": [
    {"alike": ["i", "y"]},
    {"alike": ["l", "ll"]},
    {"alike": ["m", "mm"]},
    {"alike": ["4", "for"]},
    {"alike": ["&", "and"]},
    {"alike": ["ex", "x"], "at": "start"}
  ],
  "common_words": ["the", "and"],
  "related_classes": [[9, 11], [9, 42], [18, 25], [29, 30, 43]]
}
