// The styles that the screens share.
import extra/tui { Color, Style }
import ./pieces { Face }

pub const plain = Style {}
pub const muted = Style { dim: true }
pub const strong = Style { bold: true }
pub const tab = Style { color: :black, background: :cyan, bold: true }
pub const alarm = Style { color: :red, bold: true }
pub const warning = Style { color: :yellow, bold: true }
pub const good = Style { color: :green }

// Red and yellow are kept for shortages.
const face_colors: [Color; 5] = [:blue, :usual, :cyan, :magenta, :green]

pub fn of_face(face: Face) -> Style { Style { color: face_colors[face % face_colors.size] } }
