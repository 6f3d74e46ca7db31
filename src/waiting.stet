// The comments that are waiting, each in a file of its own. A drop takes no lock, so a kiosk is
// never held up by a release.
import codec
import error
import io
import json { Json }
import unicode
import ./box
import ./labels { Origin }

data Saved { origin: Origin, text: Text }
Saved is Json { is_saved = true }

// A name that says nothing about what it names, and is too long ever to come up twice.
pub fn random_name() -> Text { codec.hex(Random.bytes(16)) }

// The comment is on the disk when this returns. A release sees all of it or none.
pub fn add(folder: Path, origin: Origin, typed: [u8]) {
  saved = Saved { origin, text: tidy(typed) }
  io.save_new("{box.waiting(folder)}/{random_name()}.json", json.encode(saved))
}

// Kiosks differ in their line endings and byte-order marks, which could give an office away.
fn tidy(typed: [u8]) -> Text {
  raw = typed.utf8() else fail error.other("the comment isn't UTF-8")
  text = unicode.trim(raw.lines().join("\n").replace("\r", "\n"))
  if text.is_empty() { fail error.other("the comment is empty") }
  text
}

expect tidy("\u{feff} one\r\n\r\n  two\rthree\r\n") == "one\n\n  two\nthree"
