// The names that people give to vials and surfaces. They go into the safety officer's mail, so none
// may break a line or hide text. The reason for a withdrawal is held to the same characters.

pub type SampleId = Text where is_label(it, 64), "must be 1 to 64 bytes, on one line"
pub type Surface = Text where is_label(it, 200), "must be 1 to 200 bytes, on one line"
pub type WithdrawalReason = Text where is_label(it, 200) and not it.is_blank()

fn is_label(text: Str, max_bytes: Int) -> Bool {
  1 <= text.size <= max_bytes and not text.char_list().any(c => c < ' ' or c.is_unsafe_to_print())
}
