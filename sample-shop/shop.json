{
  "typefaces": [
    {"number": 1, "name": "Caslon 12 pt", "pieces": {
      "a": 20, "b": 8, "c": 11, "d": 12, "e": 27, "f": 9, "g": 8, "h": 12, "i": 20,
      "j": 5, "k": 5, "l": 13, "m": 11, "n": 20, "o": 20, "p": 9, "q": 4, "r": 20,
      "s": 20, "t": 20, "u": 11, "v": 5, "w": 8, "x": 4, "y": 8, "z": 4, "ff": 2,
      "fi": 2, "fl": 2, "ffi": 1, "ffl": 1, "A": 6, "B": 2, "C": 3, "D": 4, "E": 8,
      "F": 3, "G": 2, "H": 4, "I": 6, "J": 2, "K": 2, "L": 4, "M": 3, "N": 6,
      "O": 6, "P": 3, "Q": 1, "R": 6, "S": 6, "T": 6, "U": 3, "V": 2, "W": 2,
      "X": 1, "Y": 2, "Z": 1, "0": 3, "1": 3, "2": 3, "3": 3, "4": 3, "5": 3,
      "6": 3, "7": 3, "8": 3, "9": 3, "!": 3, "&": 2, "'": 5, ",": 14, "-": 5,
      ".": 14, ":": 3, ";": 3, "?": 3
    }},
    {"number": 2, "name": "Caslon Italic 12 pt", "pieces": {
      "a": 10, "b": 4, "c": 6, "d": 6, "e": 14, "f": 4, "g": 4, "h": 6, "i": 10,
      "j": 2, "k": 2, "l": 6, "m": 6, "n": 10, "o": 10, "p": 4, "q": 2, "r": 10,
      "s": 10, "t": 10, "u": 6, "v": 2, "w": 4, "x": 2, "y": 4, "z": 2, "fi": 1,
      "fl": 1, "A": 4, "B": 2, "C": 2, "D": 2, "E": 5, "F": 2, "G": 2, "H": 2,
      "I": 4, "J": 1, "K": 1, "L": 3, "M": 2, "N": 4, "O": 4, "P": 2, "Q": 1,
      "R": 4, "S": 4, "T": 4, "U": 2, "V": 1, "W": 2, "X": 1, "Y": 2, "Z": 1,
      "0": 2, "1": 2, "2": 2, "3": 2, "4": 2, "5": 2, "6": 2, "7": 2, "8": 2,
      "9": 2, "&": 1, "'": 3, ",": 6, ".": 6
    }},
    {"number": 3, "name": "Gill Sans Titling 24 pt", "pieces": {
      "A": 4, "B": 2, "C": 2, "D": 2, "E": 5, "F": 2, "G": 2, "H": 2, "I": 4,
      "J": 1, "K": 1, "L": 3, "M": 2, "N": 4, "O": 4, "P": 2, "Q": 1, "R": 4,
      "S": 4, "T": 4, "U": 2, "V": 1, "W": 2, "X": 1, "Y": 2, "Z": 1, "0": 2,
      "1": 2, "2": 2, "3": 2, "4": 2, "5": 2, "6": 2, "7": 2, "8": 2, "9": 2,
      "!": 1, "&": 1, ",": 2, ".": 2
    }}
  ],
  "standing": [
    {"job": "visiting-card", "printing": 1, "typefaces": [
      {"typeface": 1, "pieces": {"a": 2, "d": 1, "e": 4, "i": 2, "n": 3, "r": 4, "t": 2, "A": 1, "P": 1, "W": 1, ",": 1}}
    ]}
  ]
}
