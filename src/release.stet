// Releases each comment once. Releasers take turns by a lock, which the kernel frees if its holder
// dies, and a batch moves by two renames:
//
//     holding/draft  ->  holding/claim,   and then   holding/claim/batch  ->  released/NAME
//
// A draft can be thrown away. A claim is always finished, by the next releaser if need be, and
// before anything else is planned. The second rename both delivers the batch and records that it
// was delivered, so it doesn't matter what staff do with it afterward.
import error
import file_details
import io
import json { Json }
import ./batch
import ./box
import ./crowds { Member }
import ./waiting

// A claim's list of the waiting comments that its batch replaces.
data Manifest { batch_name: Text, ids: List<Text> }
Manifest is Json { is_saved = true }

pub data Delivery { batch_name: Text, size: Size }

// `problems` has a line for each file that was left alone because it isn't a comment.
pub data Outcome { deliveries: List<Delivery>, still_waiting: Size, problems: List<Text> }

// Another release held the lock for all of the wait.
pub data Busy {}

pub fn run(folder: Path, wait: Duration) -> Outcome {
  // Comments are only read after the lock is taken and any earlier claim is finished.
  claim before waiting.read_all(_) { io.lock returned _ and finish_claim returned _ }
  claim before finish_claim(_) { io.lock returned _ }

  // A release doesn't begin in a box that another account could look into, or tamper with.
  claim before io.lock(_, _, _) { box.check_private(folder) returned _ }

  crowd_size = box.read_settings(folder).crowd_size
  box.check_private(folder)
  _turn = io.lock("{box.holding(folder)}/", wait) catch io.Error { reason: :busy, .. } {
    fail Busy {}
  }

  var deliveries = List<Delivery>()
  if finish_claim(folder) is some(inherited) { deliveries.push(inherited) }
  io.remove_tree(box.draft(folder))
  waiting.remove_unfinished(folder)

  found = waiting.read_all(folder)
  plan = crowds.plan(found.comments, crowd_size)
  if not plan.leaving.is_empty() {
    make_claim(folder, plan.leaving)
    deliveries.push(finish_claim(folder) else fail error.other("the claim has disappeared"))
  }

  Outcome { deliveries, still_waiting: plan.staying.size, problems: found.problems }
}

fn make_claim(folder: Path, members: [Member]) {
  // A draft only becomes a claim once all of it has been written and synced.
  claim before io.sync_tree(_) { batch.write returned _ and io.save returned _ }
  claim before io.rename_new(from, _, _) { io.sync_tree(from) returned _ }

  draft = box.draft(folder)
  file_details.make_folder(draft, 0o700, durable: false)
  batch.write("{draft}/batch", members)
  manifest = Manifest {
    batch_name: "batch-{waiting.random_name()}",
    ids: members.map(member => member.comment.id),
  }

  io.save("{draft}/manifest.json", json.encode(manifest), durable: false)
  io.sync_tree(draft)
  io.rename_new(draft, box.claimed(folder))
}

// Delivers the claimed batch, if there's one, and ends the claim. It's safe to stop anywhere and
// call it again. An earlier releaser may have died between a rename and its sync, so this syncs
// each rename itself before it acts on it.
fn finish_claim(folder: Path) -> Delivery? {
  // The originals go after their claim is durable, and before their batch leaves. So there's always
  // a copy of a comment, and none that could be released again.
  claim before waiting.remove(_, _) { io.sync_parent returned _ }
  claim before io.rename_new(_, _, _) {
    any read_manifest(_) returned listed { waiting.remove(ids: listed.ids) returned _ }
  }

  // A claim isn't forgotten until its delivery is durable.
  claim before io.remove_tree(_, _) { io.sync(box.released(folder)) returned _ }

  claimed = box.claimed(folder)
  if not io.exists(claimed) { return none }

  var delivery: Delivery? = none
  if io.exists("{claimed}/batch") {
    io.sync_parent(claimed)
    manifest = read_manifest("{claimed}/manifest.json")
    waiting.remove(folder, manifest.ids)
    outbox = box.released(folder)
    io.rename_new("{claimed}/batch", "{outbox}/{manifest.batch_name}") catch e {
      fail error.other("the next release will finish a delivery to {outbox} that failed: {e}")
    }

    delivery = Delivery { batch_name: manifest.batch_name, size: manifest.ids.size }
  }

  io.sync(box.released(folder))
  io.remove_tree(claimed)
  delivery
}

fn read_manifest(path: Path) -> Manifest {
  saved = io.read(path)
  json.decode_saved<Manifest>(saved) catch e { fail error.other("{path} is damaged: {e}") }
}
