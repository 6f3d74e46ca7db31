// What a kiosk may send, and what staff should get for it.
table Piece | sent: Str  | kept: Str {
  letter    | "a"        | "a"
  accent    | "é"        | "é"
  joiner    | "\u{200c}" | "\u{200c}"  // It's invisible, but Persian is spelled with it.
  space     | " "        | " "
  mark      | "\u{feff}" | ""
  new_line  | "\n"       | "\n"
}

test "the same words are saved the same way, whichever kiosk sends them" (pieces: List<Piece>) {
  line_ending = each("\n", "\r\n", "\r", "\u{85}", "\u{2028}", "\u{2029}")
  sent = pieces.map(piece => piece.sent.replace("\n", line_ending)).join("")
  words = pieces.map(piece => piece.kept).join("")
  if words.is_blank() {
    expect tidy(sent) fails error.Error(_)
  } else {
    expect tidy(sent) == words.trim()
  }
}
