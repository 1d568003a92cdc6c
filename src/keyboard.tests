// What a terminal sends for each key that the tests press. Enter is "\r" and Tab is "\t".
pub const escape = "\x1b"
pub const shift_tab = "\x1b[Z"
pub const backspace = "\x7f"
pub const ctrl_h = "\x08"
pub const delete = "\x1b[3~"

pub const up = "\x1b[A"
pub const down = "\x1b[B"
pub const right = "\x1b[C"
pub const left = "\x1b[D"
pub const line_end = "\x1b[F"
pub const page_up = "\x1b[5~"
pub const page_down = "\x1b[6~"
pub const ctrl_home = "\x1b[1;5H"
pub const ctrl_end = "\x1b[1;5F"

pub const shift_up = "\x1b[1;2A"
pub const shift_down = "\x1b[1;2B"
pub const shift_right = "\x1b[1;2C"
pub const shift_left = "\x1b[1;2D"
pub const shift_end = "\x1b[1;2F"

pub const select_all = "\x01"      // Ctrl-A
pub const interrupt = "\x03"       // Ctrl-C
pub const ask_depth = "\x04"       // Ctrl-D
pub const toggle_numbers = "\x06"  // Ctrl-F
pub const toggle_break = "\x0c"    // Ctrl-L
pub const next_shortage = "\x0e"   // Ctrl-N, on the Copy screen
pub const new_face = "\x0e"        // Ctrl-N, on the Cases screen
pub const print = "\x10"           // Ctrl-P
pub const quit = "\x11"            // Ctrl-Q
pub const rename_face = "\x12"     // Ctrl-R
pub const choose_face = "\x14"     // Ctrl-T
pub const paste = "\x16"           // Ctrl-V
pub const cut = "\x18"             // Ctrl-X
pub const redo = "\x19"            // Ctrl-Y
pub const undo = "\x1a"            // Ctrl-Z

// The text, marked as a paste from outside the editor.
pub fn terminal_paste(text: Str) -> Text { "\x1b[200~{text}\x1b[201~" }
