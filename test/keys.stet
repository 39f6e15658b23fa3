// What a terminal sends for each key. The tests and the script both type with these.

pub const enter = "\r"
pub const tab = "\t"
pub const shift_tab = "\x1b[Z"
pub const escape = "\x1b"
pub const backspace = "\x7f"
pub const delete = "\x1b[3~"

pub const up = "\x1b[A"
pub const down = "\x1b[B"
pub const right = "\x1b[C"
pub const left = "\x1b[D"
pub const home = "\x1b[H"
pub const end = "\x1b[F"
pub const page_up = "\x1b[5~"
pub const page_down = "\x1b[6~"

pub const shift_up = "\x1b[1;2A"
pub const shift_right = "\x1b[1;2C"
pub const shift_left = "\x1b[1;2D"
pub const alt_left = "\x1b[1;3D"
pub const ctrl_home = "\x1b[1;5H"
pub const ctrl_end = "\x1b[1;5F"
pub const ctrl_shift_right = "\x1b[1;6C"
pub const ctrl_shift_left = "\x1b[1;6D"

pub const ctrl_a = "\x01"  // select all, or accept a miss
pub const ctrl_c = "\x03"  // copy, or quit
pub const ctrl_e = "\x05"  // other answers
pub const ctrl_g = "\x07"  // group
pub const ctrl_h = "\x08"  // Backspace, on some terminals
pub const ctrl_k = "\x0b"  // mark
pub const ctrl_l = "\x0c"  // nothing of this program's
pub const ctrl_n = "\x0e"  // clue
pub const ctrl_o = "\x0f"  // overwrite
pub const ctrl_q = "\x11"  // quit
pub const ctrl_r = "\x12"  // review
pub const ctrl_s = "\x13"  // save
pub const ctrl_t = "\x14"  // count a miss as a typo
pub const ctrl_u = "\x15"  // unmark
pub const ctrl_v = "\x16"  // paste
pub const ctrl_w = "\x17"  // next weak phrase
pub const ctrl_x = "\x18"  // cut
pub const ctrl_y = "\x19"  // redo
pub const ctrl_z = "\x1a"  // undo

// Returns the text as the terminal's own paste sends it.
pub fn pasted(text: Str) -> Text { "\x1b[200~{text}\x1b[201~" }
