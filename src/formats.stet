// The JSON in which a shop and its jobs are saved.
//
// A file may have been edited by hand, so a shop is entered again through its own methods.
import json { Json }
import ./keeping { Latest, TiedLine }
import ./letters { Letter }
import ./manuscript { Manuscript }
import ./numbering { Number }
import ./paging { Depth, Paging, Position }
import ./pieces { Face, Piece, Tally }
import ./shop { Shop, Standing }

// Counts, by the letters that each piece prints.
type Sorts = Map<Text, Size>

data SavedFace { number: Face, name: Text, pieces: Sorts = Map() }
data SavedPieces { typeface: Face, pieces: Sorts }
data SavedStanding { job: Text, printing: Size, typefaces: List<SavedPieces> }
data SavedShop { typefaces: List<SavedFace>, standing: List<SavedStanding> = [] }
SavedShop is Json { is_saved = true }

// A stretch of copy in one typeface.
data Passage { typeface: Face, text: Text }

data SavedLine {
  passages: List<Passage>,
  is_left_out: Bool,
  position: Position? = none,
  number: Number? = none,
}

// A kept printing. Lines count from 1, and `tied_up` has them as they were last tied up.
data SavedKept { first_line: Size, last_line: Size, tied_up: List<SavedLine> }

// `printing` is the ordinal that the shop was given. It has no first line if its lines are gone.
data SavedTieUp { printing: Size, first_line: Size? = none }

data SavedJob {
  passages: List<Passage>,
  kept: List<SavedKept> = [],
  last_tie_up: SavedTieUp? = none,
  depth: Depth? = none,
  // The lines that have a break, counting from 1.
  breaks: List<Size> = [],
  // The typeface of the page numbers, if they're on.
  number_typeface: Face? = none,
}

SavedJob is Json { is_saved = true }

pub data Invalid { reason: Text }

pub fn shop_to_json(current: Shop) -> Text {
  typefaces = current.faces.map((number, name) => {
    SavedFace { number, name, pieces: sorts_of(current.owned, number) }
  })

  standing = current.standing.map(each => SavedStanding {
    job: each.job,
    printing: each.ordinal,
    typefaces: each.pieces.faces().map(face => {
      SavedPieces { typeface: face, pieces: sorts_of(each.pieces, face) }
    }),
  })

  json.pretty(json.encode(SavedShop { typefaces, standing })) + "\n"
}

fn sorts_of(tally: Tally, face: Face) -> Sorts {
  Map.of(tally.in_face(face), ((sort, count)) => (pieces.spelling(sort), count))
}

pub fn shop_from_json(bytes: [u8]) -> Shop {
  saved = json.decode_saved<SavedShop>(bytes) catch e { fail Invalid { reason: "{e}" } }
  var loaded = Shop.new(), owned = Tally.new()
  for face in saved.typefaces {
    if loaded.faces.has(face.number) {
      fail Invalid { reason: "two typefaces have the number {face.number}" }
    }

    loaded.name_face(face.number, face.name) catch _ {
      fail Invalid { reason: "typeface {face.number} needs a name of its own" }
    }

    add_sorts(edit owned, face.number, face.pieces)
  }

  for piece, count in owned.counts {
    loaded.set_owned(piece, count) catch _ { panic("nothing is standing yet") }
  }

  for each in saved.standing {
    if loaded.standing.any(other => other.job == each.job) {
      fail Invalid { reason: "the job {each.job} is standing twice" }
    }

    var tied = Tally.new()
    for face in each.typefaces { add_sorts(edit tied, face.typeface, face.pieces) }
    loaded.tie_up(Standing { job: each.job, ordinal: each.printing, pieces: tied }) catch e {
      fail Invalid { reason: "more {loaded.piece_name(e.piece)} is standing than the shop owns" }
    }
  }

  loaded
}

fn add_sorts(edit tally: Tally, face: Face, sorts: Sorts) {
  for name, count in sorts {
    sort = pieces.sort_spelled(name) else fail Invalid { reason: "no one piece prints '{name}'" }
    if tally.get(Piece { face, sort }) > 0 { fail Invalid { reason: "'{name}' is counted twice" } }
    tally.set(Piece { face, sort }, count)
  }
}

pub fn job_to_json(job: Manuscript) -> Text {
  kept = job.keeping.stretches().map(each => SavedKept {
    first_line: each.start + 1,
    last_line: each.end,
    tied_up: job.keeping.records[each.id].value.map(line => {
      SavedLine {
        passages: passages_of(line.letters),
        is_left_out: line.is_left_out,
        position: line.position,
        number: line.number,
      }
    }),
  })

  last_tie_up = job.keeping.latest.map(latest => {
    own = job.keeping.stretches().first_where(each => each.id == latest.id)
    SavedTieUp { printing: latest.ordinal, first_line: own.map(each => each.start + 1) }
  })

  breaks: List<Size> = job.paging.breaks.map(line => line + 1)
  saved = SavedJob {
    passages: passages_of(job.letters),
    kept,
    last_tie_up,
    depth: job.paging.depth,
    breaks,
    number_typeface: job.paging.number_face,
  }

  json.pretty(json.encode(saved)) + "\n"
}

fn passages_of(typed: [Letter]) -> List<Passage> {
  typed
    .chunks_by(letter => letter.face)
    .map(run => Passage { typeface: run[0].face, text: letters.to_text(run) })
}

pub fn job_from_json(bytes: [u8]) -> Manuscript {
  saved = json.decode_saved<SavedJob>(bytes) catch e { fail Invalid { reason: "{e}" } }
  var loaded = Manuscript {
    letters: letters_in(saved.passages),
    paging: Paging { depth: saved.depth, number_face: saved.number_typeface },
  }

  lines = letters.lines(loaded.letters).size
  var above: Size = 0
  for line in saved.breaks {
    if not (above < line <= lines) {
      fail Invalid { reason: "the break on line {line} is out of order, or not in the copy" }
    }

    loaded.paging.breaks.push(line - 1)
    above = line
  }

  for each in saved.kept {
    if not (loaded.keeping.keepers.size < each.first_line <= each.last_line <= lines) {
      fail Invalid {
        reason: "kept lines {each.first_line} to {each.last_line} are out of order, or not in the copy",
      }
    }

    record = each.tied_up.map(line => TiedLine {
      letters: letters_in(line.passages),
      is_left_out: line.is_left_out,
      position: line.position,
      number: line.number,
    })

    loaded.keeping.restore(each.first_line - 1, each.last_line, record)
  }

  if saved.last_tie_up is some(last) {
    own = loaded.keeping.stretches().first_where(each => each.start + 1 == last.first_line)
    loaded.keeping.latest = Latest { ordinal: last.printing, id: own?.id }
  }

  loaded
}

fn letters_in(passages: [Passage]) -> List<Letter> {
  passages.flat_map(passage => letters.from_text(passage.text, passage.typeface))
}
