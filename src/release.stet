// Releases each comment once. Releasers take turns, and a batch moves by two renames:
//
//     holding/draft  ->  holding/claim,   and then   holding/claim/batch  ->  released/NAME
//
// A draft can be thrown away. A claim is always finished, by the next releaser if need be, and
// before anything else is planned. The second rename both delivers the batch and records that it
// was delivered, so it doesn't matter what staff do with it afterward. But a claim that has lost
// any of its comments stops every release, until someone mends it or moves it aside.
import error
import file_changes
import file_details
import io
import json { Json }
import time { Date }
import ./batch
import ./box
import ./crowds { Comment, CrowdSize, Member, Plan }
import ./layout { Layout }
import ./listing { Listing }
import ./turn { Turn }
import ./waiting

// A claim's list of the waiting comments that its batch replaces.
data Manifest { batch_name: Text, ids: List<Text> }
Manifest is Json { is_saved = true }

pub data Delivery { batch_name: Text, size: Size }

// `problems` has a line for each file that was left alone because it isn't a comment.
pub data Outcome { deliveries: List<Delivery>, still_waiting: Size, problems: List<Text> }
pub data Preview { listing: Listing, problems: List<Text> }

// Labels are widened to the quarters and years that end by `through`, if there's one.
pub fn run(folder: Path, wait: Duration, through: Date?, by_district: Bool) -> Outcome {
  // The lock is taken once, and nothing is changed except while it's held.
  claim Turn.begin.calls.size <= 1
  claim never uses files except [files.read, Turn.begin, use_turn]

  // A release doesn't begin in a box that another account could look into, or tamper with.
  claim before Turn.begin(locked, _) { locked == folder and box.check_private(folder) returned _ }

  // It uses this box's crowd size, and doesn't succeed without having had its turn.
  claim before use_turn(turn, crowd_size, last, is_sorted) {
    turn.folder == folder
      and last == through
      and is_sorted == by_district
      and any box.read_settings(from) returned settings {
        from == folder and crowd_size == settings.crowd_size
      }
  }

  claim if succeeds { use_turn returned _ }

  crowd_size = box.read_settings(folder).crowd_size
  box.check_private(folder)
  use_turn(Turn.begin(folder, wait), crowd_size, through, by_district)
}

fn use_turn(turn: Turn, crowd_size: CrowdSize, through: Date?, by_district: Bool) -> Outcome {
  // Comments are only read after any earlier claim is finished, so none is left out as claimed.
  claim before waiting.read_all(_, claimed) {
    finish_claim returned _ and make_claim never called and claimed.is_empty()
  }

  // The one new batch is what the plan chose from those comments.
  claim before crowds.plan(comments, size, last) {
    size == crowd_size
      and last == through
      and any waiting.read_all(_, _) returned found { comments == found.comments }
  }

  // Nothing is planned while any comment was promised more, even one that would have stayed.
  claim before crowds.plan(comments, size, _) {
    every comment in comments { comment.may_leave_among(size) }
  }

  claim before make_claim(_, members, _) {
    make_claim never called and any crowds.plan returned plan { members == plan.leaving }
  }

  // The option only decides where they lie in the batch.
  claim before make_claim(_, members, layout) {
    is_laid_out(layout, turn.folder, members, by_district)
  }

  // If the plan chose anyone, a release only succeeds by delivering them.
  claim if succeeds {
    any crowds.plan returned plan { plan.leaving.is_empty() or make_claim returned _ }
  }

  claim if succeeds {
    after make_claim returned _ { finish_claim returned some(_) }
  }

  // A draft that fails isn't left to take up the room that drops need.
  claim after make_claim failed _ { discard_unfinished called }

  claim never uses files except [files.read, finish_claim, make_claim, discard_unfinished]

  var deliveries = List<Delivery>()
  if finish_claim(turn) is some(inherited) { deliveries.push(inherited) }
  discard_unfinished(turn)

  found = waiting.read_all(turn, claimed: Set())
  plan = plan_or_refuse(found.comments, crowd_size, through)
  if not plan.leaving.is_empty() {
    layout = lay_out(turn, plan.leaving, by_district)
    make_claim(turn, plan.leaving, layout) catch e {
      discard_unfinished(turn) catch _ {}  // The next release tries again, and `e` says more.
      fail e
    }

    deliveries.push(finish_claim(turn) else fail error.other("the claim has disappeared"))
  }

  Outcome { deliveries, still_waiting: plan.staying.size, problems: found.problems }
}

fn plan_or_refuse(comments: [Comment], crowd_size: CrowdSize, through: Date?) -> Plan {
  if crowds.largest_promise(comments) is some(promised) and promised > crowd_size {
    fail error.other("a waiting comment was promised a crowd of {promised}: correct the settings")
  }

  crowds.plan(comments, crowd_size, through)
}

// It reads the settings afresh, since an office may have moved while this release waited its turn.
fn lay_out(turn: Turn, members: [Member], by_district: Bool) -> Layout {
  if not by_district { return Layout.flat() }
  Layout.of(members, box.read_settings(turn.folder).districts)
}

// The layout has folders only if they were asked for, and then goes by the box's latest settings.
spec fn is_laid_out(layout: Layout, folder: Path, members: [Member], by_district: Bool) -> Bool {
  if by_district {
    last box.read_settings(from) returned settings
      and from == folder
      and layout.is_for(members, settings.districts)
  } else {
    layout.folders.is_empty()
  }
}

// Finds what `run` would put in its new batch.
pub fn preview(folder: Path, wait: Duration, through: Date?, by_district: Bool) -> Preview {
  // It changes nothing. Taking the lock of a folder makes no file.
  claim never uses files except [files.read, Turn.begin]

  // It's refused where a release would be, and waits its turn.
  claim before Turn.begin(locked, _) { locked == folder and box.check_private(folder) returned _ }
  claim before crowds.plan(comments, size, _) {
    every comment in comments { comment.may_leave_among(size) }
  }

  // It lists the plan that a release would make for the comments that no batch has claimed.
  claim before waiting.read_all(turn, claimed) {
    turn.folder == folder and any claimed_ids(_) returned ids { claimed == ids }
  }

  claim before crowds.plan(comments, size, last) {
    last == through
      and (any box.read_settings(from) returned settings {
        from == folder and size == settings.crowd_size
      })
      and any waiting.read_all(_, _) returned found { comments == found.comments }
  }

  claim if succeeds {
    any crowds.plan returned plan { result.listing.describes(plan) }
  }

  // And the folders that a release would put them in.
  claim if succeeds {
    any crowds.plan returned plan {
      any lay_out returned layout {
        is_laid_out(layout, folder, plan.leaving, by_district)
          and result.listing.has_folders_of(plan, layout)
      }
    }
  }

  crowd_size = box.read_settings(folder).crowd_size
  box.check_private(folder)
  turn = Turn.begin(folder, wait)
  claimed = claimed_ids(turn)
  if not claimed.is_empty() {
    Log.line("crowds: a batch is still to be delivered, and isn't listed")
  }

  found = waiting.read_all(turn, claimed)
  plan = plan_or_refuse(found.comments, crowd_size, through)
  listing = Listing.of(plan, lay_out(turn, plan.leaving, by_district))
  Preview { listing, problems: found.problems }
}

// The comments that `finish_claim` would remove. Some or all of their files may still be waiting.
fn claimed_ids(turn: Turn) -> Set<Text> {
  claim if succeeds {
    (result.is_empty() and io.exists(batch_in(box.claimed(turn.folder))) returned false)
      or any read_manifest(path) returned listed {
        path == manifest_in(box.claimed(turn.folder))
          and every id: Text { result.has(id) == listed.ids.has(id) }
      }
  }

  // It checks the claim as `finish_claim` does.
  claim if succeeds {
    (io.exists(batch_in(box.claimed(turn.folder))) returned false and check_delivered returned _)
      or any read_manifest(_) returned listed { was_seen_whole(turn.folder, listed.ids) }
  }

  claimed = box.claimed(turn.folder)
  if not io.exists(batch_in(claimed)) {
    check_delivered(turn)
    return Set()
  }

  manifest = read_manifest(manifest_in(claimed))
  _ = check_whole(turn, manifest)
  Set.of(manifest.ids)
}

// The latest look at the box's claimed batch found a comment for each of these.
spec fn was_seen_whole(folder: Path, ids: [Text]) -> Bool {
  last batch.survey(path) returned found
    and path == batch_in(box.claimed(folder))
    and found.comments >= ids.size
}

// Fails if the claimed batch has fewer comments than its manifest lists.
fn check_whole(turn: Turn, manifest: Manifest) -> batch.Contents {
  claimed = box.claimed(turn.folder)
  found = batch.survey(batch_in(claimed))
  if found.comments < manifest.ids.size {
    fail error.other(
      "{claimed} is damaged: its batch has {found.comments} of its {manifest.ids.size} comments"
    )
  }

  found
}

// Fails if a claim that has no batch can't have delivered it, since an original is still waiting.
fn check_delivered(turn: Turn) {
  claimed = box.claimed(turn.folder)

  // A release that died as it ended the claim may have left no manifest.
  manifest = read_manifest(manifest_in(claimed)) catch error.Error(_) { return }
  for id in manifest.ids {
    if io.exists(waiting.file_of(turn.folder, id)) {
      fail error.other("{claimed} is damaged: its batch is missing")
    }
  }
}

// Removes any draft, and what killed drops have left. It spares the drops that are still running.
fn discard_unfinished(turn: Turn) {
  claim before io.remove_tree(path, _) { path == box.draft(turn.folder) }
  claim before file_changes.remove_temps(path) { path == box.waiting(turn.folder) }
  claim never uses files except [io.remove_tree, file_changes.remove_temps]

  io.remove_tree(box.draft(turn.folder))
  _ = file_changes.remove_temps(box.waiting(turn.folder))
}

// The two parts of a draft or a claim.
fn batch_in(folder: Path) -> Path { "{folder}/batch" }
fn manifest_in(folder: Path) -> Path { "{folder}/manifest.json" }

// It's told nothing, and can't read a file or the clock, so the name can't depend on a comment.
fn new_batch_name() -> Text uses Random { "batch-{waiting.random_name()}" }

// These bytes are a manifest for a batch of this name that lists each member, and nothing else.
spec fn lists_exactly(contents: [u8], batch_name: Text, members: [Member]) -> Bool {
  json.spells(contents, Manifest { batch_name, ids: members.map(member => member.comment.id) })
}

fn make_claim(turn: Turn, members: [Member], layout: Layout) {
  // A claim lists exactly the comments that are in its batch. One that was left out would be
  // released again, and an extra one would be lost.
  claim before batch.write(folder, written, _) {
    folder == batch_in(box.draft(turn.folder)) and written == members and batch.write never called
  }

  claim before batch.write(_, _, used) { identical(used, layout) }
  claim before io.save(path, contents, _) {
    path == manifest_in(box.draft(turn.folder))
      and any new_batch_name returned name { lists_exactly(contents, name, members) }
  }

  claim new_batch_name.calls.size <= 1

  // A draft only becomes a claim once all of it has been written and synced.
  claim before io.sync_tree(_) { batch.write returned _ and io.save returned _ }
  claim io.save.calls.size <= 1
  claim before io.rename_new(from, to, _) {
    from == box.draft(turn.folder)
      and to == box.claimed(turn.folder)
      and io.sync_tree(from) returned _
  }

  claim if succeeds { io.rename_new returned _ }
  claim never uses files except [
    file_details.make_folder,
    batch.write,
    io.save,
    io.sync_tree,
    io.rename_new,
  ]

  draft = box.draft(turn.folder)
  file_details.make_folder(draft, 0o700, durable: false)
  batch.write(batch_in(draft), members, layout)
  manifest = Manifest {
    batch_name: new_batch_name(),
    ids: members.map(member => member.comment.id),
  }

  io.save(manifest_in(draft), json.encode(manifest), durable: false)
  io.sync_tree(draft)
  io.rename_new(draft, box.claimed(turn.folder))
}

// Delivers the claimed batch, if there's one, and ends the claim. It's safe to stop anywhere and
// call it again. An earlier releaser may have died between a rename and its sync, so this syncs
// each rename itself before it acts on it.
fn finish_claim(turn: Turn) -> Delivery? {
  // The originals go after their claim is durable, and before their batch leaves. So there's always
  // a copy of a comment, and none that could be released again.
  claim before waiting.remove(_, ids) {
    io.sync_parent(box.claimed(turn.folder)) returned _
      and any read_manifest(path) returned listed {
        path == manifest_in(box.claimed(turn.folder)) and ids == listed.ids
      }
  }

  claim before io.rename_new(from, to, _) {
    any read_manifest(_) returned listed {
      waiting.remove(ids: listed.ids) returned _
        and from == batch_in(box.claimed(turn.folder))
        and to == box.delivered(turn.folder, listed.batch_name)
    }
  }

  // No original goes unless the batch is whole, and the batch doesn't leave unless it's still whole
  // after they've gone.
  claim before waiting.remove(_, ids) { was_seen_whole(turn.folder, ids) }
  claim before io.rename_new(_, _, _) {
    after waiting.remove(_, ids) returned _ {
      batch.survey called and was_seen_whole(turn.folder, ids)
    }
  }

  // A claim isn't forgotten while it still has its batch, or until its delivery is durable.
  claim before io.remove_tree(path, _) {
    path == box.claimed(turn.folder)
      and (io.rename_new returned _ or io.exists(batch_in(path)) returned false)
      and io.sync(box.released(turn.folder)) returned _
      and after io.rename_new returned _ { io.sync(box.released(turn.folder)) returned _ }
  }

  claim if succeeds { (result is not none) == (io.rename_new returned _) }

  // No claim is left when this returns.
  claim if succeeds {
    io.exists(box.claimed(turn.folder)) returned false or io.remove_tree returned _
  }

  claim never uses files except [
    files.read,
    io.sync,
    io.sync_parent,
    waiting.remove,
    batch.reset_times,
    io.rename_new,
    io.remove_tree,
  ]

  claimed = box.claimed(turn.folder)
  if not io.exists(claimed) { return none }

  var delivery: Delivery? = none
  if io.exists(batch_in(claimed)) {
    io.sync_parent(claimed)
    manifest = read_manifest(manifest_in(claimed))
    _ = check_whole(turn, manifest)
    waiting.remove(turn, manifest.ids)

    // The removals may take long enough for a cleanup to come by, so it's checked again.
    batch.reset_times(check_whole(turn, manifest))
    io.rename_new(batch_in(claimed), box.delivered(turn.folder, manifest.batch_name)) catch e {
      outbox = box.released(turn.folder)
      fail error.other("the next release will finish a delivery to {outbox} that failed: {e}")
    }

    delivery = Delivery { batch_name: manifest.batch_name, size: manifest.ids.size }
  } else {
    check_delivered(turn)
  }

  io.sync(box.released(turn.folder))
  io.remove_tree(claimed)
  delivery
}

fn read_manifest(path: Path) -> Manifest {
  // A manifest reads back as it was saved.
  claim if succeeds {
    any io.read(from, _) returned contents {
      from == path and every saved: Manifest {
        if json.spells(contents, saved) { result == saved }
      }
    }
  }

  saved = io.read(path) catch io.Error { reason: :missing, .. } {
    fail error.other("{path} is missing, so its claim is damaged")
  }

  json.decode_saved<Manifest>(saved) catch e { fail error.other("{path} is damaged: {e}") }
}
