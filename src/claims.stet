// A claim is a batch on its way out, beside a list of the waiting comments that it replaces. The
// batch moves by two renames:
//
//     holding/draft  ->  holding/claim,   and then   holding/claim/batch  ->  released/NAME
//
// A draft can be thrown away. A claim is always finished, by the next releaser if need be, and
// before anything else is planned. The second rename both delivers the batch and records that it
// was delivered, so it doesn't matter what staff do with it afterward. But a claim that has lost
// any of its comments stops every release, until someone mends it or moves it aside.
import error
import file_changes
import file_details
import io
import json { Json }
import ./batch
import ./box
import ./crowds { Member }
import ./layout { Layout }
import ./random_names { random_name }
import ./turn { Turn }
import ./waiting

// A claim's list of the waiting comments that its batch replaces.
data Manifest { batch_name: Text, ids: List<Text> }
Manifest is Json { is_saved = true }

pub data Delivery { batch_name: Text, size: Size }

// The two parts of a draft or a claim.
fn batch_in(folder: Path) -> Path { "{folder}/batch" }
fn manifest_in(folder: Path) -> Path { "{folder}/manifest.json" }

// It's told nothing, and can't read a file or the clock, so the name can't depend on a comment.
fn new_batch_name() -> Text uses Random { "batch-{random_name()}" }

// These bytes are a manifest for a batch of this name that lists each member, and nothing else.
spec fn lists_exactly(contents: [u8], batch_name: Text, members: [Member]) -> Bool {
  json.spells(contents, Manifest { batch_name, ids: members.map(member => member.comment.id) })
}

pub fn make(turn: Turn, members: [Member], layout: Layout) {
  // A claim lists exactly the comments that are in its batch. One that was left out would be
  // released again, and an extra one would be lost.
  claim before batch.write(folder, written, _) {
    folder == batch_in(box.draft(turn.folder)) and written == members and batch.write never called
  }

  claim before batch.write(_, _, used) { identical(used, layout) }
  claim before io.save(path, contents, _) {
    path == manifest_in(box.draft(turn.folder))
      and any new_batch_name returned name { lists_exactly(contents, name, members) }
  }

  claim new_batch_name.calls.size <= 1

  // A draft only becomes a claim once all of it has been written and synced.
  claim before io.sync_tree(_) { batch.write returned _ and io.save returned _ }
  claim io.save.calls.size <= 1
  claim before io.rename_new(from, to, _) {
    from == box.draft(turn.folder)
      and to == box.claimed(turn.folder)
      and io.sync_tree(from) returned _
  }

  claim if succeeds { io.rename_new returned _ }
  claim never uses files except [
    file_details.make_folder,
    batch.write,
    io.save,
    io.sync_tree,
    io.rename_new,
  ]

  draft = box.draft(turn.folder)
  file_details.make_folder(draft, 0o700, durable: false)
  batch.write(batch_in(draft), members, layout)
  manifest = Manifest {
    batch_name: new_batch_name(),
    ids: members.map(member => member.comment.id),
  }

  io.save(manifest_in(draft), json.encode(manifest), durable: false)
  io.sync_tree(draft)
  io.rename_new(draft, box.claimed(turn.folder))
}

// Removes any draft, and what killed drops have left. It spares the drops that are still running.
pub fn discard_unfinished(turn: Turn) {
  claim before io.remove_tree(path, _) { path == box.draft(turn.folder) }
  claim before file_changes.remove_temps(path) { path == box.waiting(turn.folder) }
  claim never uses files except [io.remove_tree, file_changes.remove_temps]

  io.remove_tree(box.draft(turn.folder))
  _ = file_changes.remove_temps(box.waiting(turn.folder))
}

// Delivers the claimed batch, if there's one, and ends the claim. It's safe to stop anywhere and
// call it again. An earlier releaser may have died between a rename and its sync, so this syncs
// each rename itself before it acts on it.
pub fn finish(turn: Turn) -> Delivery? {
  // The originals go after their claim is durable, and before their batch leaves. So there's always
  // a copy of a comment, and none that could be released again.
  claim before waiting.remove(_, ids) {
    io.sync_parent(box.claimed(turn.folder)) returned _
      and any read_manifest(path) returned listed {
        path == manifest_in(box.claimed(turn.folder)) and ids == listed.ids
      }
  }

  claim before io.rename_new(from, to, _) {
    any read_manifest(_) returned listed {
      waiting.remove(ids: listed.ids) returned _
        and from == batch_in(box.claimed(turn.folder))
        and to == box.delivered(turn.folder, listed.batch_name)
    }
  }

  // No original goes unless the batch is whole, and the batch doesn't leave unless it's still whole
  // after they've gone.
  claim before waiting.remove(_, ids) { was_seen_whole(turn.folder, ids) }
  claim before io.rename_new(_, _, _) {
    after waiting.remove(_, ids) returned _ {
      batch.survey called and was_seen_whole(turn.folder, ids)
    }
  }

  // A claim isn't forgotten while it still has its batch, or until its delivery is durable.
  claim before io.remove_tree(path, _) {
    path == box.claimed(turn.folder)
      and (io.rename_new returned _ or io.exists(batch_in(path)) returned false)
      and io.sync(box.released(turn.folder)) returned _
      and after io.rename_new returned _ { io.sync(box.released(turn.folder)) returned _ }
  }

  claim if succeeds { (result is not none) == (io.rename_new returned _) }

  // No claim is left when this returns.
  claim if succeeds {
    io.exists(box.claimed(turn.folder)) returned false or io.remove_tree returned _
  }

  claim never uses files except [
    files.read,
    io.sync,
    io.sync_parent,
    waiting.remove,
    batch.reset_times,
    io.rename_new,
    io.remove_tree,
  ]

  claimed = box.claimed(turn.folder)
  if not io.exists(claimed) { return none }
  io.sync_parent(claimed)
  delivery: Delivery? = if inspect(turn) is some(manifest) { deliver(turn, manifest) } else { none }
  io.sync(box.released(turn.folder))
  io.remove_tree(claimed)
  delivery
}

// Removes the originals of a batch that was just found whole, and gives the batch to staff.
fn deliver(turn: Turn, manifest: Manifest) -> Delivery {
  claimed = box.claimed(turn.folder)
  waiting.remove(turn, manifest.ids)

  // The removals may take long enough for a cleanup to come by, so the batch is counted again.
  contents = batch.survey(batch_in(claimed))
  check_whole(claimed, manifest, contents)
  batch.reset_times(contents)

  io.rename_new(batch_in(claimed), box.delivered(turn.folder, manifest.batch_name)) catch e {
    outbox = box.released(turn.folder)
    fail error.other("the next release will finish a delivery to {outbox} that failed: {e}")
  }

  Delivery { batch_name: manifest.batch_name, size: manifest.ids.size }
}

// The comments that `finish` would remove. Some or all of their files may still be waiting.
pub fn pending_ids(turn: Turn) -> Set<Text> {
  claim if succeeds {
    (result.is_empty() and io.exists(batch_in(box.claimed(turn.folder))) returned false)
      or any read_manifest(path) returned listed {
        path == manifest_in(box.claimed(turn.folder))
          and every id: Text { result.has(id) == listed.ids.has(id) }
      }
  }

  // It checks the claim as `finish` does.
  claim if succeeds {
    (io.exists(batch_in(box.claimed(turn.folder))) returned false and check_delivered returned _)
      or any read_manifest(_) returned listed { was_seen_whole(turn.folder, listed.ids) }
  }

  manifest = inspect(turn) else return Set()
  Set.of(manifest.ids)
}

// Returns the manifest of a claim whose batch is whole, and is still to be delivered. It returns
// none if the claim is absent or was delivered, and fails if it's damaged. It changes nothing.
fn inspect(turn: Turn) -> Manifest? {
  claimed = box.claimed(turn.folder)
  if not io.exists(batch_in(claimed)) {
    check_delivered(turn)
    return none
  }

  manifest = read_manifest(manifest_in(claimed))
  check_whole(claimed, manifest, batch.survey(batch_in(claimed)))
  manifest
}

// The latest look at the box's claimed batch found a comment for each of these.
spec fn was_seen_whole(folder: Path, ids: [Text]) -> Bool {
  last batch.survey(path) returned found
    and path == batch_in(box.claimed(folder))
    and found.comments >= ids.size
}

// Fails if the claimed batch has fewer comments than its manifest lists.
fn check_whole(claimed: Path, manifest: Manifest, found: batch.Contents) {
  if found.comments < manifest.ids.size {
    fail error.other(
      "{claimed} is damaged: its batch has {found.comments} of its {manifest.ids.size} comments"
    )
  }
}

// Fails if a claim that has no batch can't have delivered it, since an original is still waiting.
fn check_delivered(turn: Turn) {
  claimed = box.claimed(turn.folder)

  // There's no manifest if there's no claim, or if a release died as it ended one.
  manifest = read_manifest(manifest_in(claimed)) catch error.Error(_) { return }
  for id in manifest.ids {
    if io.exists(waiting.file_of(turn.folder, id)) {
      fail error.other("{claimed} is damaged: its batch is missing")
    }
  }
}

fn read_manifest(path: Path) -> Manifest {
  // A manifest reads back as it was saved.
  claim if succeeds {
    any io.read(from, _) returned contents {
      from == path and every saved: Manifest {
        if json.spells(contents, saved) { result == saved }
      }
    }
  }

  saved = io.read(path) catch io.Error { reason: :missing, .. } {
    fail error.other("{path} is missing, so its claim is damaged")
  }

  json.decode_saved<Manifest>(saved) catch e { fail error.other("{path} is damaged: {e}") }
}
