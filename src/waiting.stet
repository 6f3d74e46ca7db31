// The comments that are waiting, each in a file of its own. A drop takes no lock, so a kiosk is
// never held up by a release.
import error
import file_trees
import io
import json { Json }
import ./box
import ./crowds { Comment, CrowdSize }
import ./labels { Origin }
import ./random_names { is_random_name, random_name }
import ./tidying { tidy }
import ./turn { Turn }

data Saved { origin: Origin, text: Text, promised: CrowdSize? }
Saved is Json { is_saved = true }

// The file that the comment with this id waits in.
pub fn file_of(folder: Path, id: Str) -> Path { "{box.waiting(folder)}/{id}" }

// The comment is on the disk when this returns. A release sees all of it or none.
pub fn add(folder: Path, origin: Origin, typed: [u8], promised: CrowdSize) {
  // What's saved is this comment, and it's saved once.
  claim before io.save_new(_, contents, _) {
    not io.save_new called and any tidy(raw) returned text {
      raw == typed and json.spells(contents, Saved { origin, text, promised })
    }
  }

  saved = Saved { origin, text: tidy(typed), promised }
  box.check_private(folder)
  io.save_new(file_of(folder, new_id()), json.encode(saved))
}

fn new_id() -> Text {
  claim is_comment_name(result)
  claim not file_trees.is_unfinished(result)

  "{random_name()}.json"
}

// `problems` has a line for each file that isn't a comment.
pub data Found { comments: List<Comment>, problems: List<Text> }

// A file that isn't a comment doesn't hold back the rest. But one that can't be read does, since it
// may be a good comment, whose crowd would otherwise leave without it. The files that `claimed`
// names are already in a batch, and aren't read.
pub fn read_all(turn: Turn, claimed: Set<Text>) -> Found {
  // Each comment was read from the file that its id names.
  claim if succeeds {
    every comment in result.comments { read_comment(turn.folder, comment.id) returned comment }
  }

  claim if succeeds {
    every comment in result.comments { not claimed.has(comment.id) }
  }

  // No file is read twice, and none is passed over unless it's claimed, is unfinished or isn't a
  // comment.
  claim if succeeds {
    any io.list_names(folder) returned names {
      folder == box.waiting(turn.folder) and accounts_for(result.comments, names, claimed)
    }
  }

  var found = Found { comments: [], problems: [] }
  names = io.list_names(box.waiting(turn.folder))
  for done, name in names {
    invariant accounts_for(found.comments, names[..done], claimed)

    if claimed.has(name) or file_trees.is_unfinished(name) { continue }
    comment = read_comment(turn.folder, name) catch error.Error(e) {
      found.problems.push("{e}")
      continue
    }

    found.comments.push(comment)
  }

  found
}

// Each name gave at most one comment, and one that gave none was claimed, unfinished or set aside.
spec fn accounts_for(comments: [Comment], names: [Text], claimed: Set<Text>) -> Bool {
  (every id: Text {
    comments.count(comment => comment.id == id) <= names.count(name => name == id)
  })
    and every name in names {
      comments.any(comment => comment.id == name)
        or claimed.has(name)
        or file_trees.is_unfinished(name)
        or read_comment(name: name) failed error.Error(_)
    }
}

// Reads every waiting comment from the disk. It takes no turn, so it passes over one that a release
// has just removed, as well as what isn't a comment.
pub fn read_largest_promise(folder: Path) -> CrowdSize? {
  promises = io.list_names(box.waiting(folder)).filter_map(name => {
    comment = read_comment(folder, name) catch e {
      if e is error.Error(_) | io.Error { reason: :missing, .. } { return none }
      fail e
    }

    comment.promised
  })

  promises.max()
}

fn read_comment(folder: Path, name: Str) -> Comment {
  // A comment reads back as a drop saved it.
  claim if succeeds {
    result.id == name and any io.read(path, _) returned contents {
      path == file_of(folder, name) and every saved: Saved {
        if json.spells(contents, saved) {
          result.origin == saved.origin
            and result.text == saved.text
            and result.promised == saved.promised
        }
      }
    }
  }

  // A file that a drop saved is never set aside as a stray or a damaged one.
  claim if fails error.Error and is_comment_name(name) {
    any io.read(_, _) returned contents {
      every saved: Saved { not json.spells(contents, saved) }
    }
  }

  path = file_of(folder, name)
  if not is_comment_name(name) { fail error.other("{path} wasn't made by drop") }
  contents = io.read(path)

  // The decoder's own message could quote the comment, so it's left out.
  saved = json.decode_saved<Saved>(contents) catch _ { fail error.other("{path} is damaged") }
  Comment { id: name, origin: saved.origin, text: saved.text, promised: saved.promised }
}

// An editor's backup of a comment has another kind of name, and mustn't be released as a second
// one.
fn is_comment_name(name: Str) -> Bool { is_random_name(name, ".json") }

// The removals are on the disk when this returns. Comments that are already gone are no error.
pub fn remove(turn: Turn, ids: [Text]) {
  // It removes these comments and no others, and syncs after the last of them.
  claim before io.remove(path, _) {
    any id in ids { path == file_of(turn.folder, id) }
  }

  claim before io.sync(_) {
    every id in ids { io.remove(file_of(turn.folder, id)) returned _ }
  }

  claim if succeeds { io.sync(box.waiting(turn.folder)) returned _ }
  claim never uses files except [io.remove, io.sync]

  for id in ids { io.remove(file_of(turn.folder, id), durable: false) }
  io.sync(box.waiting(turn.folder))
}
