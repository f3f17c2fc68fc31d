// For a complaint about a word that would otherwise look right.
import unicode

// Writes each character that can't be seen as its code, such as <U+FEFF>.
pub fn spell_out(text: Str) -> Text {
  var shown = ""
  for char in text.chars {
    if unicode.is_default_ignorable(char) {
      shown.add("<U+{Int(char).hex(4).upper_ascii()}>")
    } else {
      shown.push_char(char)
    }
  }

  shown
}

expect spell_out("第一話 e\u{301}\u{200b}") == "第一話 e\u{301}<U+200B>"
