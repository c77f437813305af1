// What a terminal sends for each key. Tab and Enter are written as "\t" and "\r".

pub const up = "\x1b[A"
pub const down = "\x1b[B"
pub const right = "\x1b[C"
pub const left = "\x1b[D"
pub const home = "\x1b[H"
pub const end = "\x1b[F"
pub const page_up = "\x1b[5~"
pub const page_down = "\x1b[6~"
pub const letter_start = "\x1b[1;5H"  // Ctrl-Home

pub const backspace = "\x7f"
pub const ctrl_h = "\x08"  // Some terminals send this for Backspace.
pub const delete = "\x1b[3~"
pub const escape = "\x1b"
pub const shift_tab = "\x1b[Z"

pub const everywhere = "\x01"       // Ctrl-A
pub const interrupt = "\x03"        // Ctrl-C
pub const open_dictionary = "\x04"  // Ctrl-D
pub const overwrite = "\x0f"        // Ctrl-O
pub const quit = "\x11"             // Ctrl-Q
pub const save = "\x13"             // Ctrl-S
pub const clear_input = "\x15"      // Ctrl-U
pub const redo = "\x19"             // Ctrl-Y
pub const undo = "\x1a"             // Ctrl-Z

pub fn pasted(text: Str) -> Text { "\x1b[200~{text}\x1b[201~" }
