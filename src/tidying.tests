// What a kiosk may send, and what staff should get for it.
table Piece   | sent: Str                  | kept: Str {
  letter      | "a"                        | "a"
  accent      | "é"                        | "é"
  split       | "e\u{301}"                 | "\u{e9}"
  two_accents | "e\u{302}\u{323}"          | "\u{1ec7}"
  syllable    | "\u{1112}\u{1161}\u{11ab}" | "\u{d55c}"
  ligature    | "\u{fb01}"                 | "\u{fb01}"  // NFKC would split it, but NFC doesn't.
  joiner      | "\u{200c}"                 | "\u{200c}"  // Persian is spelled with it.
  direction   | "\u{200f}"                 | "\u{200f}"
  soft_hyphen | "\u{ad}"                   | "\u{ad}"
  space       | " "                        | " "
  tab         | "\t"                       | "\t"
  mark        | "\u{feff}"                 | ""
  new_line    | "\n"                       | "\n"
}

test "the same words are saved the same way, whichever kiosk sends them" (pieces: List<Piece>) {
  line_ending = each("\n", "\r\n", "\r", "\u{b}", "\u{c}", "\u{85}", "\u{2028}", "\u{2029}")
  padding = each("", "\u{0}", "\u{1b}", "\u{9f}", "\u{feff}")  // This follows every character.
  typed = pieces.map(piece => piece.sent.replace("\n", line_ending)).join("")
  sent = typed.char_list().map(char => "{char}{padding}").join("")
  words = pieces.map(piece => piece.kept).join("")
  if words.replace("\u{200f}", "").replace("\u{ad}", "").is_blank() {
    expect tidy(sent) fails error.Error(_)
  } else {
    expect tidy(sent) == words.trim()
  }
}

fn has_no_control_codes(text: Str) -> Bool {
  text.char_list().all(char => char is '\t' | '\n' or unicode.category(char).label != "Cc")
}

test "any text is saved with no control codes, and with one spelling" (typed: Text) {
  text = tidy(typed) catch _ { return }
  expect has_no_control_codes(text)
  expect tidy(unicode.nfd(typed)) == text and tidy(text) == text
}

test "each character is refused, is removed, ends a line or stays, and none leaves a control code" {
  for code in 0..=0x10ffff {
    char = Char.of(u32(code)) else continue
    if code is 0x08 | 0x7f | 0x15 | 0x17 {
      expect tidy("a{char}b") fails error.Error(_)
      continue
    }

    text = tidy("a{char}b")
    expect has_no_control_codes(text)
    expect text == match code {
      0x09 => "a\tb"
      0x0a..=0x0d | 0x85 | 0x2028 | 0x2029 => "a\nb"
      0x00..=0x1f | 0x7f..=0x9f | 0xfeff => "ab"
      else => unicode.nfc("a{char}b")
    }
  }
}

test "only spaces, soft hyphens, direction marks and what's removed make an empty comment" {
  for code in 0..=0x10ffff {
    char = Char.of(u32(code)) else continue
    is_empty = "{char}".is_blank()
      or code is 0x00..=0x1f | 0x7f..=0x9f
      or code is 0xad | 0x61c | 0x200e | 0x200f | 0x202a..=0x202e | 0x2066..=0x2069
    if is_empty {
      expect tidy("{char}") fails error.Error(_)
    } else {
      expect tidy("{char}") == unicode.nfc("{char}")
    }
  }
}
