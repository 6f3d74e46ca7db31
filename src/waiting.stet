// The comments that are waiting, each in a file of its own. A drop takes no lock, so a kiosk is
// never held up by a release.
import codec
import error
import file_changes
import file_trees
import io
import json { Json }
import unicode
import ./box
import ./crowds { Comment }
import ./labels { Origin }
import ./turn { Turn }

data Saved { origin: Origin, text: Text }
Saved is Json { is_saved = true }

const name_bytes = 16

// A name that says nothing about what it names, and is too long ever to come up twice.
pub fn random_name() -> Text { codec.hex(Random.bytes(name_bytes)) }

// The file that the comment with this id waits in.
pub fn file_of(folder: Path, id: Str) -> Path { "{box.waiting(folder)}/{id}" }

// The comment is on the disk when this returns. A release sees all of it or none.
pub fn add(folder: Path, origin: Origin, typed: [u8]) {
  // What's saved is this comment, and it's saved once.
  claim before io.save_new(_, contents, _) {
    not io.save_new called
      and any tidy(_) returned text { json.spells(contents, Saved { origin, text }) }
  }

  saved = Saved { origin, text: tidy(typed) }
  box.check_private(folder)
  io.save_new(file_of(folder, new_id()), json.encode(saved))
}

fn new_id() -> Text { "{random_name()}.json" }

// Kiosks differ in their line endings and byte-order marks, which could give an office away.
fn tidy(typed: [u8]) -> Text {
  raw = typed.utf8() else fail error.other("the comment isn't UTF-8")
  text = unicode.trim(raw.lines().join("\n").replace("\r", "\n"))
  if text.is_empty() { fail error.other("the comment is empty") }
  text
}

expect tidy("\u{feff} one\r\n\r\n  two\rthree\r\n") == "one\n\n  two\nthree"

// `problems` has a line for each file that isn't a comment.
pub data Found { comments: List<Comment>, problems: List<Text> }

// A file that isn't a comment doesn't hold back the rest. But one that can't be read does, since it
// may be a good comment, whose crowd would otherwise leave without it.
pub fn read_all(turn: Turn) -> Found {
  var found = Found { comments: [], problems: [] }
  for name in io.list_names(box.waiting(turn.folder)) {
    if file_trees.is_unfinished(name) { continue }
    comment = read_comment(turn.folder, name) catch error.Error(e) {
      found.problems.push("{e}")
      continue
    }

    found.comments.push(comment)
  }

  found
}

fn read_comment(folder: Path, name: Str) -> Comment {
  path = file_of(folder, name)
  if not is_comment_name(name) { fail error.other("{path} wasn't made by drop") }
  contents = io.read(path)

  // The decoder's own message could quote the comment, so it's left out.
  saved = json.decode_saved<Saved>(contents) catch _ { fail error.other("{path} is damaged") }
  Comment { id: name, origin: saved.origin, text: saved.text }
}

// An editor's backup of a comment has another kind of name, and mustn't be released as a second
// one.
fn is_comment_name(name: Str) -> Bool {
  digits = name.strip_suffix(".json") else return false
  digits.size == 2 * name_bytes and digits.bytes.all(digit => digit is '0'..='9' | 'a'..='f')
}

// The removals are on the disk when this returns. Comments that are already gone are no error.
pub fn remove(turn: Turn, ids: [Text]) {
  // It removes these comments and no others, and syncs after the last of them.
  claim before io.remove(path, _) {
    any id in ids { path == file_of(turn.folder, id) }
  }

  claim before io.sync(_) {
    every id in ids { io.remove(file_of(turn.folder, id)) returned _ }
  }

  claim if succeeds { io.sync(box.waiting(turn.folder)) returned _ }
  claim never uses files except [io.remove, io.sync]

  for id in ids { io.remove(file_of(turn.folder, id), durable: false) }
  io.sync(box.waiting(turn.folder))
}

// Removes what killed drops have left. It spares the drops that are still running.
pub fn remove_unfinished(turn: Turn) { _ = file_changes.remove_temps(box.waiting(turn.folder)) }
