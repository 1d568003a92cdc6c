// Puts a plan into words.
import ./pieces
import ./plan { Plan }
import ./shop { Shop }

// Says what a flagged line lacks, as in "short of 2 'e', 1 '&' in Caslon".
pub fn lack_text(made: Plan, line: Size, current: Shop) -> Text {
  wanted = made.pick_alone(line)
  var parts = List<Text>()
  for face in wanted.faces() {
    lacking = wanted.in_face(face).filter_map(((sort, count)) => {
      lack = count - made.free.get(pieces.Piece { face, sort })
      if lack > 0 { "{lack} '{pieces.label(sort)}'" } else { none }
    })

    if not lacking.is_empty() {
      parts.push("{lacking.join(", ")} in {current.face_name(face)}")
    }
  }

  "short of {parts.join("; ")}"
}
