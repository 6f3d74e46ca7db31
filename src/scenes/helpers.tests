// What the scenes share. A helper that only one subject needs is at the top of that subject's file.
import file_details
import io
import sim
import time
import unix
import server/scenarios {
  CommandResult, checkpoint, kill, main_host, move_clock, run_command, wait, write_file,
}
import ../main

// ---- Machines and boxes ----

pub const setup = "setup box --crowd 2 --office Elm=North --office Oak=North --office Pier=South"
pub const by_district = "release box --by-district"
pub const settings_path = "box/holding/settings.json"

pub fn on_new_machine(scene: fn()) { scenarios.run(main.main, autostart: false, scene) }

// Runs a scene with a box whose crowd size is 2.
pub fn with_box(scene: fn()) {
  on_new_machine(() => {
    expect run_command(setup) == CommandResult {}
    scene()
  })
}

// The same, on a machine whose TZ is `zone_rule`.
pub fn with_box_in_zone(zone_rule: Str, scene: fn()) {
  scenarios.run(main.main, autostart: false, settings: ["TZ={zone_rule}"], () => {
    expect run_command(setup) == CommandResult {}
    scene()
  })
}

// Sets the machine's clock to a time such as 2027-01-31T23:30:00Z.
pub fn set_clock(text: Str) {
  moment = time.parse(text) else panic("that isn't a time")
  move_clock(moment - Moment.from_ms(checkpoint().at))
}

pub fn set_up_north(crowd_size: Int) -> CommandResult {
  run_command("setup box --crowd {crowd_size} --office Elm=North --office Oak=North")
}

pub fn drop_comment(text: Str, office: Str = "Elm", language: Str = "en", day: Str = "2027-01-09") {
  command = "drop box --office {office} --language {language} --date {day}"
  expect run_command(command, input: text) == CommandResult {}
}

// Leaves a and b in one crowd, c and d in another, and one comment alone.
pub fn drop_two_crowds() {
  for text in ["a", "b"] { drop_comment(text) }
  drop_comment("c", office: "Oak", language: "so")
  drop_comment("d", office: "Oak", language: "vi")
  drop_comment("alone", office: "Pier")
}

// Runs a scene early in 2027, with a box of 13 comments from several quarters and years.
pub fn with_old_comments(scene: fn()) {
  with_box(() => {
    set_clock("2027-01-09T12:00:00Z")
    origins = [
      ("Elm", "en", "2025-05-06"),
      ("Elm", "en", "2025-05-06"),
      ("Elm", "so", "2025-01-01"),
      ("Elm", "so", "2025-03-31"),
      ("Elm", "vi", "2025-07-01"),
      ("Oak", "am", "2025-09-30"),
      ("Pier", "es", "2025-03-31"),
      ("Pier", "es", "2025-04-01"),
      ("Oak", "en", "2024-02-29"),
      ("Pier", "en", "2024-12-31"),
      ("Oak", "en", "2025-12-31"),
      ("Elm", "en", "2999-01-05"),
      ("Elm", "en", "2999-02-05"),
    ]

    for index, (office, language, day) in origins {
      drop_comment("{index + 1}", office, language, day)
    }

    scene()
  })
}

// ---- What commands answer ----

pub fn refusal(message: Str) -> CommandResult {
  CommandResult { exit_code: 1, stderr: "crowds: {message}\n" }
}

pub fn promise_refusal(promised: Int) -> CommandResult {
  refusal("a waiting comment was promised a crowd of {promised}: correct the settings")
}

pub const busy = CommandResult {
  exit_code: 3,
  stderr: "crowds: another release is still running\n",
}

pub const undelivered = "crowds: a batch is still to be delivered, and isn't listed\n"

// ---- Looking at the disk ----

// The text of each file below a folder, by its path.
pub fn files_in(folder: Str) -> Map<Text, Text> {
  main_host().edit_disk(disk => {
    var found = Map<Text, Text>()
    for path, contents in disk.files {
      if path.starts_with("{folder}/") { found[path] = contents.utf8_lossy() }
    }

    found
  })
}

pub fn mode_of(path: Path) -> Int? {
  main_host().run_function(() => file_details.metadata(path, follow: false)?.mode)
}

// The details of each file and folder, by its path, in the folders that `may_enter` allows. Times
// of access are left out, since looking changes them.
fn disk_details(may_enter: concurrent fn(Str) -> Bool) -> Map<Text, unix.Metadata> {
  main_host().run_function(() => Map.of(io.walk(".", may_enter), entry => {
    details = file_details.metadata(entry.path, follow: false) else panic("it's missing")
    (copy entry.name, unix.Metadata { ..details, accessed: details.modified })
  }))
}

// All that someone who can't open box/holding can find out, including that folder's own times.
pub fn seen_by_staff() -> Map<Text, unix.Metadata> {
  disk_details(folder => folder != "box/holding")
}

// The details of everything on the machine, and the text of each file in the box.
pub fn snapshot() -> (Map<Text, unix.Metadata>, Map<Text, Text>) {
  (disk_details(_ => true), files_in("box"))
}

// ---- What staff receive ----

// What staff can read, whatever the files are called.
pub fn released() -> List<Text> { files_in("box/released").values().sorted() }

// A released file, for a comment that `drop_comment` made with its usual labels.
pub fn sharp(text: Str) -> Text { "Office: Elm\nLanguage: en\nDay: 2027-01-09\n\n{text}\n" }

// The name of the one batch that staff have.
pub fn batch_name() -> Text {
  [name] = main_host().run_function(() => io.list_names("box/released")) else {
    panic("expected one batch")
  }

  name
}

// The texts that staff have been given, by their folder and their heading.
pub fn released_crowds() -> Map<(Text, Text), List<Text>> {
  var found = Map<(Text, Text), List<Text>>()
  for path, contents in files_in("box/released") {
    (heading, some(text)) = contents.cut_text("\n\n") else panic("there's no heading")
    found.get_or_insert((path.cut_last('/').0, heading), []).push(text.trim())
  }

  found
}

// The rest of a path after box/released/BATCH/.
pub fn within_batch(path: Str) -> Text { path.split('/').list()[3..].join("/") }

// Where each comment lies in its batch, as in "North/a", or "/a" at the top.
pub fn places() -> List<Text> {
  found = files_in("box/released")
    .map((path, contents) => { "{within_batch(path.cut_last('/').0)}/{contents.lines()[4]}" })

  found.sorted()
}

// The folders in staff's batches, even any that are empty.
pub fn district_folders() -> List<Text> {
  folders = seen_by_staff().filter((path, details) => {
    path.starts_with("box/released/") and path.count("/") > 2 and details.kind is :folder
  })

  folders.keys().map(path => within_batch(path)).sorted()
}

// Moves every batch out of the box, as staff may, and returns the comments' texts. Each batch,
// and each folder in one, has to be made of crowds by itself.
pub fn collect_batches() -> List<Text> {
  collected = released_crowds().values()
  expect collected.all(crowd => crowd.size >= 2)
  main_host().run_function(() => {
    for name in io.list_names("box/released") { io.remove_tree("box/released/{name}") }
  })

  collected.join([]).sorted()
}

// ---- Changing a box behind the program's back ----

// Writes the files that `files_in` found, as they were then.
pub fn put_back(files: Map<Text, Text>) {
  for path, contents in files { write_file(path, contents) }
}

// Changes the crowd size, and leaves only North's offices.
pub fn edit_settings(crowd_size: Int) {
  districts = `"districts":{"Elm":"North","Oak":"North"}`
  write_file(settings_path, "\{\"crowd_size\":{crowd_size},{districts}}")
}

// Adds a comment from an origin such as "Elm North en 2027-01-09". `json_text` is its words as JSON
// spells them.
pub fn write_waiting(number: Int, origin: Str, json_text: Str, promised: Int?) {
  [office, district, language, day] = origin.words().list() else panic("expected four words")
  place = "\"office\":\"{office}\",\"district\":\"{district}\""
  labels = "\{{place},\"language\":\"{language}\",\"day\":\"{day}\"}"
  promise = if promised is some(size) { ",\"promised\":{size}" } else { "" }
  saved = "\{\"origin\":{labels},\"text\":\"{json_text}\"{promise}}"
  write_file("box/holding/waiting/{waiting_id(number)}", saved)
}

// The name of the file that `write_waiting` gives this number.
pub fn waiting_id(number: Int) -> Text { "{number.zero_pad(32)}.json" }

// Adds a comment as the program saved them before it recorded promises.
pub fn write_older_comment(json_text: Str) {
  write_waiting(1, "Elm North en 2027-01-09", json_text, promised: none)
}

pub fn write_manifest(batch_name: Str, ids: [Text]) {
  listed = ids.map(id => "\"{id}\"").join(",")
  manifest = "\{\"batch_name\":\"{batch_name}\",\"ids\":[{listed}]}"
  write_file("box/holding/claim/manifest.json", manifest)
}

// ---- Dry runs and claims ----

// Does a dry run, which has to leave every file and folder as it was.
pub fn dry_run(options: Str = "") -> CommandResult {
  before = snapshot()
  wait(1m)
  result = run_command("release box {options} --dry-run")
  expect snapshot() == before
  result
}

pub fn has_claimed_batch() -> Bool { not files_in("box/holding/claim/batch").is_empty() }

// Leaves the waiting crowds in a claimed batch, as if its release had been killed just then.
pub fn claim_waiting(options: Str = "") {
  originals = files_in("box/holding/waiting")
  main_host().run_function(() => io.remove("box/released"))
  expect run_command("release box {options}").exit_code == 1 and has_claimed_batch()
  main_host().run_function(() => io.make_folders("box/released"))
  put_back(originals)
}

// Leaves a and b in a claimed batch. Their originals are still waiting, and it returns their paths.
pub fn claim_without_removing() -> List<Text> {
  for text in ["a", "b"] { drop_comment(text) }
  claim_waiting()
  files_in("box/holding/waiting").keys()
}

// Expects a dry run and a release to report a damaged claim, and to do nothing else.
pub fn expect_damaged(options: Str = "") {
  before = snapshot()
  result = dry_run(options)
  expect result.exit_code == 1 and result.stdout == "" and result.stderr.lines().size == 1
  expect result.stderr.contains("damaged") and result.stderr.contains("box/holding/claim")
  expect run_command("release box {options}") == result
  expect snapshot() == before
}

// ---- Pausing, killing and racing commands ----

// No command in these tests makes this many file operations.
const most_operations = 200

pub type Operation = Int where 1 <= it <= most_operations

// Runs the test again for each of `first`'s file operations, and runs `meanwhile` just before that
// one, for `timeout` at most. The second result is none in the runs where `first` isn't paused.
pub fn pause_at_each_operation<A, B>(
  first: concurrent fn() -> A,
  meanwhile: concurrent fn() -> B,
  timeout: Duration = 1m,
) -> (A, B?) {
  operation = each(1..=most_operations)
  results = sim.pause_at_file_operation(operation, timeout, first, _ => meanwhile())
  if operation == most_operations { expect results.1 is none }  // So no point was left out.
  results
}

pub fn kill_at_each_operation(command: Str) {
  _ = pause_at_each_operation(() => run_command(command), () => kill())
}

// Kills a release just before its nth file operation, unless it has ended by then.
pub fn kill_release_at(operation: Int) {
  _ = sim.pause_at_file_operation(operation, 1m, () => run_command("release box"), _ => kill())
}

// Starts either command at each point in the other. Both have to succeed.
pub fn race_commands(one: Str, other: Str) -> (CommandResult, CommandResult) {
  is_one_first = each(true, false)
  (first, second) = if is_one_first { (one, other) } else { (other, one) }

  // The pause is short, since the second command may be waiting for the first one's lock.
  (paused, meanwhile) =
    pause_at_each_operation(() => run_command(first), () => run_command(second), timeout: 1s)

  later = meanwhile else run_command(second)
  expect paused.exit_code == 0 and later.exit_code == 0
  if is_one_first { (paused, later) } else { (later, paused) }
}

// By this operation, a release of `drop_two_crowds` has its turn and is writing its draft. Any
// other point in its turn would do.
const drafting_operation = 40

// Runs `meanwhile` while such a release is stalled with the lock. The release then has to succeed.
pub fn during_stalled_release(meanwhile: concurrent fn() -> CommandResult) -> CommandResult? {
  (stalled, result) = sim.pause_at_file_operation(
    drafting_operation,
    1m,
    () => run_command("release box"),
    _ => {
      expect mode_of("box/holding/draft") is not none
      meanwhile()
    },
  )

  expect stalled.exit_code == 0
  result
}

// ---- Drawn comments ----

pub table Office | title: Str {
  elm            | "Elm"
  oak            | "Oak"
  pier           | "Pier"
}

pub type Tongue = en | so | vi

// `month` counts from January 2025.
pub data Card { office: Office, tongue: Tongue, month: MonthNumber }
pub type MonthNumber = Int where 0 <= it < 24
pub type Cards = List<Card> where it.size <= 14
