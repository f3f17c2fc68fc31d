// Keeps the control characters in a plan from reaching the terminal. Each way here is safe, but
// they look different, so using one for another would change what's printed:
//
//                   a control character   an invisible mark of direction
//   for_report      becomes U+FFFD        becomes U+FFFD
//   as_in_layout    becomes U+FFFD        is left out
//   for_refusal     is escaped            is escaped
//
// `invisible.spell_out` has another job, which is to show a character that caused a complaint. It
// goes first, so a mark that it has written as <U+200E> stays so.
import printf
import system

// These are common in Hebrew and Arabic titles.
fn is_direction_mark(char: Char) -> Bool { char is '\u{200e}' | '\u{200f}' | '\u{61c}' }

pub fn for_report(text: Str) -> Text { printf.replace_control_chars(text) }

// `unicode.format_table` does this to each cell of --layout. A repair does the same to the page
// that it names, so that the editor can find that name in the table.
pub fn as_in_layout(text: Str) -> Text {
  var shown = ""
  shown.reserve(text.size)
  for char in text.chars {
    if is_direction_mark(char) { continue }
    shown.push_char(if char.is_unsafe_to_print() { '\u{fffd}' } else { char })
  }

  shown
}

// A refusal is logged. A log would put quotes around plain text, and this leaves them off.
pub fn for_refusal(message: Str) -> LogLine { system.unquoted_line(message) }
