// These tests run the real main on a simulated machine.
import server/scenarios {
  CommandResult, check_all_or_nothing, check_concurrent, main_host, move_clock, power_loss,
  read_file, run_command, write_file,
}

const setup = "setup box --crowd 2 --office Elm=North --office Oak=North --office Pier=South"
const settings_path = "box/holding/settings.json"

fn on_new_machine(scene: fn()) { scenarios.run(main, autostart: false, scene) }

// Runs a scene with a box whose crowd size is 2.
fn with_box(scene: fn()) {
  on_new_machine(() => {
    expect run_command(setup) == CommandResult {}
    scene()
  })
}

// The text of each file below a folder, by its path.
fn files_in(folder: Str) -> Map<Text, Text> {
  main_host().edit_disk(disk => {
    var found = Map<Text, Text>()
    for path, contents in disk.files {
      if path.starts_with("{folder}/") { found[path] = contents.utf8_lossy() }
    }

    found
  })
}

fn drop_comment(text: Str, office: Str = "Elm", language: Str = "en", day: Str = "2027-01-09") {
  command = "drop box --office {office} --language {language} --date {day}"
  expect run_command(command, input: text) == CommandResult {}
}

// What staff can read, whatever the files are called.
fn released() -> List<Text> { files_in("box/released").values().sorted() }

// A released file, for a comment that `drop_comment` made with its usual labels.
fn sharp(text: Str) -> Text { "Office: Elm\nLanguage: en\nDay: 2027-01-09\n\n{text}\n" }

fn refusal(message: Str) -> CommandResult {
  CommandResult { exit_code: 1, stderr: "crowds: {message}\n" }
}

test "a second setup adds and moves offices, but can't change the crowd size" with scenarios {
  with_box(() => {
    expect run_command("setup box --crowd 3 --office Ash=South")
      == refusal("this box's crowd size is 2, and can't be changed")
    expect run_command("setup box --crowd 2 --office Oak=West --office Bay=West").exit_code == 0
    expect read_file(settings_path)
      == `{"crowd_size":2,"districts":{"Elm":"North","Oak":"West","Pier":"South","Bay":"West"}}`
  })
}

test "setup refuses bad options, and makes nothing" with scenarios {
  on_new_machine(() => {
    (options, message) = each(
      ("--crowd 1 --office Elm=North", "at least 2"),
      ("--crowd 2", "--office"),
      ("--crowd 2 --office Elm=", "one line of text"),
      ("--crowd 2 --office Elm=North --office Elm=South", "Elm is in two districts"),
    )
    result = run_command("setup box {options}")
    expect result.exit_code == 2 and result.stderr.contains(message)
    expect read_file(settings_path) is none
  })
}

test "setup doesn't replace damaged settings" with scenarios {
  with_box(() => {
    write_file(settings_path, `{"crowd_size":1,"districts":{}}`)
    result = run_command(setup)
    expect result.exit_code == 1 and result.stderr.contains("is damaged")
    expect read_file(settings_path) == `{"crowd_size":1,"districts":{}}`
  })
}

test "whatever fails, setup is all or nothing" with scenarios {
  on_new_machine(() => check_all_or_nothing(setup))
}

test "two setups at once agree on one crowd size" with scenarios {
  on_new_machine(() => check_concurrent(setup, "setup box --crowd {each(2, 3)} --office Bay=West"))
}

test "a dropped comment is kept with its district, through a power loss" with scenarios {
  with_box(() => {
    drop_comment("Muito lento\r\n", office: "Pier", language: "pt-BR")
    power_loss()
    origin = `{"office":"Pier","district":"South","language":"pt-br","day":"2027-01-09"}`
    expect files_in("box/holding/waiting").values()
      == [`{"origin":` + origin + `,"text":"Muito lento"}`]
  })
}

test "a drop that's refused keeps nothing" with scenarios {
  with_box(() => {
    command = "drop box --office Elm --language en"
    expect run_command(command, input: " \n") == refusal("the comment is empty")
    expect run_command(command, input: [0xff]) == refusal("the comment isn't UTF-8")
    expect run_command("drop box --office Ash --language en", input: "hi")
      == refusal("this box has no office Ash")
    expect run_command("drop other --office Elm --language en", input: "hi")
      == refusal(`"other" isn't a box: run setup first`)
    expect run_command("drop box --office Elm --language e_n", input: "hi").exit_code == 2
    expect run_command("{command} --date 2027-02-30", input: "hi").exit_code == 2
    expect files_in("box/holding/waiting").is_empty()
  })
}

test "a release delivers the crowds in one batch, and keeps the rest" with scenarios {
  with_box(() => {
    drop_comment("a")
    drop_comment("b")
    drop_comment("c", office: "Oak", language: "so", day: "2027-01-02")
    drop_comment("d", language: "so", day: "2027-01-03")
    drop_comment("e", office: "Pier")
    result = run_command("release box")
    batch = files_in("box/released").keys()[0].split('/').list()[2]
    expect result == CommandResult { stdout: "released 4 comments in {batch}\n1 comment waiting\n" }
    blurred = "District: North\nLanguage: so\nMonth: 2027-01\n"
    expect files_in("box/released/{batch}").values().sorted()
      == ["{blurred}\nc\n", "{blurred}\nd\n", sharp("a"), sharp("b")]
    expect files_in("box/holding").size == 2  // They're the settings and e.
    expect run_command("release box") == CommandResult { stdout: "1 comment waiting\n" }
    expect released().size == 4
  })
}

test "a lone comment waits for years, and leaves when it has company" with scenarios {
  with_box(() => {
    drop_comment("a")
    move_clock(24h * 365 * 20)
    expect run_command("release box") == CommandResult { stdout: "1 comment waiting\n" }
    expect released().is_empty()
    drop_comment("b")
    expect run_command("release box").exit_code == 0
    expect released() == [sharp("a"), sharp("b")]
  })
}

test "comments that have left don't count toward a later crowd" with scenarios {
  with_box(() => {
    for text in ["a", "b", "c"] {
      drop_comment(text)
      expect run_command("release box").exit_code == 0
    }

    expect released() == [sharp("a"), sharp("b")]
  })
}

test "a damaged file or a stray copy is reported and kept, and joins no crowd" with scenarios {
  with_box(() => {
    drop_comment("a")
    original = files_in("box/holding/waiting").entry_list()[0]
    (path, contents, problem) = each(
      ("{original.key}~", original.value, "wasn't made by drop"),
      ("box/holding/waiting/{"0".repeat(32)}.json", copy original.value[..30], "is damaged"),
    )
    write_file(path, contents)
    stderr = "crowds: skipped: \"{path}\" {problem}\n"
    expect run_command("release box")
      == CommandResult { exit_code: 1, stdout: "1 comment waiting\n", stderr }
    drop_comment("b")
    expect run_command("release box").exit_code == 1
    expect released() == [sharp("a"), sharp("b")] and read_file(path) == contents
  })
}
