// Turns what a kiosk sends into the text that's saved, or refuses it.
import error
import unicode

// CR LF is first, so that it counts as one.
const other_line_endings: List<Text> = [
  "\r\n",
  "\r",
  "\u{b}",
  "\u{c}",
  "\u{85}",
  "\u{2028}",
  "\u{2029}",
]

// The control characters are removed, apart from tab, line endings and the four erase keys, which
// `tidy` has refused by then.
table is_removed(char: Char) -> Bool {
  '\u{0}'..='\u{7}'                          => true  // Backspace, tab and line endings are next.
  '\u{e}'..='\u{14}' or '\u{16}'             => true  // U+0015 and U+0017 are erase keys.
  '\u{18}'..='\u{1f}'                        => true
  '\u{80}'..='\u{84}' or '\u{86}'..='\u{9f}' => true  // U+0085 is a line ending.
  '\u{feff}'                                 => true  // This is the byte-order mark.
  else                                       => false
}

// A comment needs some other character. Beside one, these stay.
pub table is_blank(char: Char) -> Bool {
  '\u{200b}'..='\u{200d}' or '\u{2060}' => true               // These have no width.
  '\u{ad}'                              => true               // This is the soft hyphen.
  '\u{61c}' or '\u{200e}' or '\u{200f}' => true               // These are direction marks,
  '\u{202a}'..='\u{202e}' or '\u{2066}'..='\u{2069}' => true  // and so are these.
  else                                  => char.is_space()
}

// These are backspace, delete, Ctrl-U and Ctrl-W. Removing one would keep the words that it erased.
fn is_erase_key(byte: u8) -> Bool { byte is 0x08 | 0x7f | 0x15 | 0x17 }

// Kiosks differ in their line endings, byte-order marks and accents, which could give an office
// away. And a control code could command a staff terminal.
pub fn tidy(typed: [u8]) -> Text {
  if typed.any(is_erase_key) {
    fail error.other("the comment has an erase key in it: the kiosk has to do its own editing")
  }

  raw = typed.utf8() else fail error.other("the comment isn't UTF-8")

  // Removal comes first, since it can bring together a CR and its LF, or a letter and its accent.
  var plain = ""
  for char in raw.chars {
    if not is_removed(char) { plain.push_char(char) }
  }

  for ending in other_line_endings { plain = plain.replace(ending, "\n") }
  plain = unicode.nfc(plain)
  text = unicode.trim(plain)
  if text.chars.all(is_blank) { fail error.other("the comment is empty") }
  text
}

expect tidy("\u{feff} one\r\n\r\n  two\rthree\r\n") == "one\n\n  two\nthree"
