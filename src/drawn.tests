// Jobs for generated tests. They're thick with f's, and their cases are small enough to run out.
import random
import ./job { Job }
import ./letters { Letter }
import ./manuscript { Manuscript }
import ./pieces { Piece, Tally, ff, ffi, ffl, fi, fl }
import ./shop { Shop, Standing }

pub const face_names: List<Text> = ["Caslon", "Gill"]

const syllables: List<Text> = [
  "f", "i", "l", "o", " ", "ff", "fi", "fl", "ffi", "ffl", "fffi", "fffl",
]

// `lines` and `free` are what the job was made from, and aren't worked out by the program.
pub data DrawnJob { job: Job, lines: List<List<Letter>>, free: Tally }

// Part of each count is standing in another job, and part in this one.
pub fn DrawnJob.new(seed: Int) -> DrawnJob {
  var rng = random.new(seed), current = Shop.new()
  var free = Tally.new(), others = Tally.new(), own = Tally.new()
  for name in face_names {
    face = current.add_face(name)
    for sort in ['f', 'i', 'l', 'o', ff, fi, fl, ffi, ffl] {
      piece = Piece { face, sort }
      free.set(piece, rng.below(if pieces.is_joined(sort) { 3 } else { 8 }))
      others.set(piece, rng.below(3))
      own.set(piece, rng.below(free.get(piece) + 1))
      current.set_owned(piece, free.get(piece) + others.get(piece))
    }
  }

  current.tie_up(Standing { job: "menu", ordinal: 1, pieces: others })
  current.tie_up(Standing { job: "card", ordinal: 1, pieces: own })

  var lines = List<List<Letter>>()
  for _ in 0..=rng.below(12) { lines.push(draw_line(edit rng)) }
  typed = lines.flat_map(line => line + letters.from_text("\n", 1))
  DrawnJob { job: Job.new("card", Manuscript { letters: typed }, current), lines, free }
}

fn draw_line(edit rng: random.Rng) -> List<Letter> {
  var line = List<Letter>()
  for _ in 0..rng.below(9) {
    face = if rng.below(5) == 0 { 2 } else { 1 }
    line += letters.from_text(syllables[rng.below(syllables.size)], face)
  }

  line
}
