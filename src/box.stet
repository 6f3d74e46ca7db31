// A box is the folder that the kiosks share. This module has its layout and its settings.
//
//     holding/                 private to the kiosks' account
//       settings.json
//       waiting/               a file for each comment
//       draft/, claim/         a batch on its way out (see release.stet)
//     released/                a folder for each batch, for staff
//
// `waiting` is one level down because its own times show when the latest comment came.
import error
import file_details
import io
import json { Json }
import unix { Process }
import ./crowds { CrowdSize }
import ./labels { Name }
import ./waiting { read_largest_promise }

// `districts` gives the district of each office.
pub data Settings { crowd_size: CrowdSize, districts: Map<Name, Name> }
Settings is Json { is_saved = true }

pub fn holding(box: Path) -> Path { "{box}/holding" }
pub fn waiting(box: Path) -> Path { "{box}/holding/waiting" }
pub fn draft(box: Path) -> Path { "{box}/holding/draft" }
pub fn claimed(box: Path) -> Path { "{box}/holding/claim" }
pub fn released(box: Path) -> Path { "{box}/released" }
pub fn delivered(box: Path, batch_name: Str) -> Path { "{released(box)}/{batch_name}" }
fn settings_file(box: Path) -> Path { "{box}/holding/settings.json" }

// Makes a box, or adds offices to one. The settings are saved last, so a box that has them is
// whole.
pub fn set_up(box: Path, wanted: Settings) {
  claim if succeeds { check_private(box) returned _ }

  make_shared_folder(box, 0o755)
  make_shared_folder(released(box), 0o750)
  make_private_folder(holding(box))
  make_private_folder(waiting(box))
  check_private(box)  // Some disks ignore a change of mode.
  io.update(settings_file(box), contents => {
    settings = match contents {
      some(saved) => add_offices(decode_settings(box, saved), wanted)
      none => first_settings(box, wanted)
    }

    json.encode(settings).into_bytes()
  })
}

// A box that has no settings is new, or has lost them. If it lost them, comments may be waiting.
fn first_settings(box: Path, wanted: Settings) -> Settings {
  if read_largest_promise(box) is some(size) and size > wanted.crowd_size {
    fail error.other("a waiting comment was promised a crowd of {size}: --crowd can't be less")
  }

  wanted
}

// Adds the wanted offices to a box's settings, or moves those that it already has.
fn add_offices(take settings: Settings, wanted: Settings) -> Settings {
  // The comments that are waiting were given on the promise of this size.
  if settings.crowd_size != wanted.crowd_size {
    fail error.other("this box's crowd size is {settings.crowd_size}, and can't be changed")
  }

  for office, district in wanted.districts { settings.districts[office] = district }
  settings
}

// A folder that's already there keeps the permissions that its owner gave it.
fn make_shared_folder(folder: Path, mode: Int) {
  if not io.exists(folder) {
    // Another setup may get there first.
    file_details.make_folder(folder, mode) catch io.Error { reason: :exists, .. } {}
  }

  io.make_folders(folder)  // This fails unless it's a folder, and syncs its name.
}

// A folder that's already there is closed to other accounts.
fn make_private_folder(folder: Path) {
  if file_details.metadata(folder, follow: true) is some(details)
      and details.kind is :folder
      and is_open(details.mode) {
    file_details.chmod(folder, details.mode & ~others_bits)
    io.sync(folder)
    Log.line("crowds: closed {folder}, which was open to other accounts")
  }

  io.make_private_folders(folder)
}

// The permissions of the group and of everyone else. If an ACL lets anyone in, the group's show it.
const others_bits = 0o077
const others_write_bits = 0o022
const root_user = 0

fn is_open(mode: Int) -> Bool { (mode & others_bits) != 0 }

// Fails unless only this account can open or replace the folders where comments wait. The inner one
// matters too, since whoever is already in it doesn't need to pass the outer one again.
pub fn check_private(box: Path) {
  claim if succeeds {
    was_seen_private(holding(box)) and was_seen_private(waiting(box))
  }

  // And no other account can put something else in their place.
  claim if succeeds { was_seen_protected(box) }

  check_owned_and_closed(holding(box))
  check_owned_and_closed(waiting(box))
  check_protected(box)
}

// A mode's last two octal digits are the permissions of the group and of everyone else. Each adds 4
// for reading, 2 for writing and 1 for entering. The claims work these out by arithmetic, so that a
// slip in one of the masks above can't change them too.
spec fn group_digit(mode: Int) -> Int { mode.floor_div(8).floor_mod(8) }
spec fn everyone_digit(mode: Int) -> Int { mode.floor_mod(8) }
spec fn allows_writing(digit: Int) -> Bool { digit is 2 | 3 | 6 | 7 }

// The system has said that this account owns the folder, and that nobody else has any permission.
// Even one who could only list it or enter it could learn something of what's waiting.
pub spec fn was_seen_private(folder: Path) -> Bool {
  any file_details.metadata(path, _) returned some(details) {
    path == folder
      and group_digit(details.mode) == 0
      and everyone_digit(details.mode) == 0
      and Process.user returned details.user
  }
}

// The system has said that this account or root owns the folder, and that neither its group nor
// anyone else may write in it. They may list it and enter it, as staff do to reach their batches.
spec fn was_seen_protected(folder: Path) -> Bool {
  any file_details.metadata(path, _) returned some(details) {
    path == folder
      and not allows_writing(group_digit(details.mode))
      and not allows_writing(everyone_digit(details.mode))
      and (details.user == 0 or Process.user returned details.user)
  }
}

fn check_owned_and_closed(folder: Path) {
  details = file_details.metadata(folder, follow: true) else fail io.error(folder, :missing)
  if details.user != Process.user() { fail error.other("{folder} belongs to another account") }
  if is_open(details.mode) {
    fail error.other("{folder} is open to other accounts: run setup to close it")
  }
}

// Whoever may write in the box can rename `holding`, and put their own settings in its place.
fn check_protected(box: Path) {
  details = file_details.metadata(box, follow: true) else fail io.error(box, :missing)
  if details.user != Process.user() and details.user != root_user {
    fail error.other("{box} belongs to another account")
  }

  if (details.mode & others_write_bits) != 0 {
    fail error.other("{box} can be changed by other accounts: run chmod go-w on it")
  }
}

pub fn read_settings(box: Path) -> Settings {
  // The crowd size and the districts are the ones in the box's file.
  claim if succeeds {
    any io.read(path, _) returned contents {
      path == settings_file(box) and every saved: Settings {
        if json.spells(contents, saved) { result == saved }
      }
    }
  }

  saved = io.read(settings_file(box)) catch io.Error { reason: :missing, .. } {
    fail error.other("{box} isn't a box: run setup first")
  }

  decode_settings(box, saved)
}

fn decode_settings(box: Path, saved: [u8]) -> Settings {
  json.decode_saved<Settings>(saved) catch e {
    fail error.other("{settings_file(box)} is damaged: {e}")
  }
}
