// Releases each comment once. Releasers take turns, and a batch moves by two renames:
//
//     holding/draft  ->  holding/claim,   and then   holding/claim/batch  ->  released/NAME
//
// A draft can be thrown away. A claim is always finished, by the next releaser if need be, and
// before anything else is planned. The second rename both delivers the batch and records that it
// was delivered, so it doesn't matter what staff do with it afterward.
import error
import file_details
import io
import json { Json }
import ./batch
import ./box
import ./crowds { CrowdSize, Member }
import ./turn { Turn }
import ./waiting

// A claim's list of the waiting comments that its batch replaces.
data Manifest { batch_name: Text, ids: List<Text> }
Manifest is Json { is_saved = true }

pub data Delivery { batch_name: Text, size: Size }

// `problems` has a line for each file that was left alone because it isn't a comment.
pub data Outcome { deliveries: List<Delivery>, still_waiting: Size, problems: List<Text> }

pub fn run(folder: Path, wait: Duration) -> Outcome {
  // The lock is taken once, and nothing is changed except while it's held.
  claim Turn.begin.calls.size <= 1
  claim never uses files except [files.read, Turn.begin, use_turn]

  // A release doesn't begin in a box that another account could look into, or tamper with.
  claim before Turn.begin(locked, _) { locked == folder and box.check_private(folder) returned _ }

  crowd_size = box.read_settings(folder).crowd_size
  box.check_private(folder)
  use_turn(Turn.begin(folder, wait), crowd_size)
}

fn use_turn(turn: Turn, crowd_size: CrowdSize) -> Outcome {
  // Comments are only read after any earlier claim is finished.
  claim before waiting.read_all(_) { finish_claim returned _ }

  var deliveries = List<Delivery>()
  if finish_claim(turn) is some(inherited) { deliveries.push(inherited) }
  io.remove_tree(box.draft(turn.folder))
  waiting.remove_unfinished(turn)

  found = waiting.read_all(turn)
  plan = crowds.plan(found.comments, crowd_size)
  if not plan.leaving.is_empty() {
    make_claim(turn, plan.leaving)
    deliveries.push(finish_claim(turn) else fail error.other("the claim has disappeared"))
  }

  Outcome { deliveries, still_waiting: plan.staying.size, problems: found.problems }
}

fn make_claim(turn: Turn, members: [Member]) {
  // A draft only becomes a claim once all of it has been written and synced.
  claim before io.sync_tree(_) { batch.write returned _ and io.save returned _ }
  claim before io.rename_new(from, _, _) { io.sync_tree(from) returned _ }

  draft = box.draft(turn.folder)
  file_details.make_folder(draft, 0o700, durable: false)
  batch.write("{draft}/batch", members)
  manifest = Manifest {
    batch_name: "batch-{waiting.random_name()}",
    ids: members.map(member => member.comment.id),
  }

  io.save("{draft}/manifest.json", json.encode(manifest), durable: false)
  io.sync_tree(draft)
  io.rename_new(draft, box.claimed(turn.folder))
}

// Delivers the claimed batch, if there's one, and ends the claim. It's safe to stop anywhere and
// call it again. An earlier releaser may have died between a rename and its sync, so this syncs
// each rename itself before it acts on it.
fn finish_claim(turn: Turn) -> Delivery? {
  // The originals go after their claim is durable, and before their batch leaves. So there's always
  // a copy of a comment, and none that could be released again.
  claim before waiting.remove(_, _) { io.sync_parent returned _ }
  claim before io.rename_new(_, _, _) {
    any read_manifest(_) returned listed { waiting.remove(ids: listed.ids) returned _ }
  }

  // A claim isn't forgotten until its delivery is durable.
  claim before io.remove_tree(_, _) { io.sync(box.released(turn.folder)) returned _ }

  claimed = box.claimed(turn.folder)
  if not io.exists(claimed) { return none }

  var delivery: Delivery? = none
  if io.exists("{claimed}/batch") {
    io.sync_parent(claimed)
    manifest = read_manifest("{claimed}/manifest.json")
    waiting.remove(turn, manifest.ids)
    outbox = box.released(turn.folder)
    io.rename_new("{claimed}/batch", "{outbox}/{manifest.batch_name}") catch e {
      fail error.other("the next release will finish a delivery to {outbox} that failed: {e}")
    }

    delivery = Delivery { batch_name: manifest.batch_name, size: manifest.ids.size }
  }

  io.sync(box.released(turn.folder))
  io.remove_tree(claimed)
  delivery
}

fn read_manifest(path: Path) -> Manifest {
  saved = io.read(path)
  json.decode_saved<Manifest>(saved) catch e { fail error.other("{path} is damaged: {e}") }
}
