// Which comments a plain release delivers, and which it keeps.
import server/scenarios { CommandResult, main_host, move_clock, read_file, run_command, write_file }
import ./helpers {
  batch_name, collect_batches, drop_comment, files_in, on_new_machine, released, set_up_north,
  sharp, waiting_id, with_box,
}

with scenarios

test "a release delivers the crowds in one batch, and keeps the rest" {
  with_box(() => {
    drop_comment("a")
    drop_comment("b")
    drop_comment("c", office: "Oak", language: "so", day: "2027-01-02")
    drop_comment("d", language: "so", day: "2027-01-03")
    drop_comment("e", office: "Pier")
    result = run_command("release box")
    batch = batch_name()
    expect result == CommandResult { stdout: "released 4 comments in {batch}\n1 comment waiting\n" }
    blurred = "District: North\nLanguage: so\nMonth: 2027-01\n"
    expect files_in("box/released/{batch}").values().sorted()
      == ["{blurred}\nc\n", "{blurred}\nd\n", sharp("a"), sharp("b")]
    expect files_in("box/holding").size == 2  // They're the settings and e.
    expect run_command("release box") == CommandResult { stdout: "1 comment waiting\n" }
    expect released().size == 4
  })
}

test "a lone comment waits for years, and leaves when it has company" {
  with_box(() => {
    drop_comment("a")
    move_clock(24h * 365 * 20)
    expect run_command("release box") == CommandResult { stdout: "1 comment waiting\n" }
    expect released().is_empty()
    drop_comment("b")
    expect run_command("release box").exit_code == 0
    expect released() == [sharp("a"), sharp("b")]
  })
}

test "comments that have left don't count toward a later crowd" {
  with_box(() => {
    for text in ["a", "b", "c"] {
      drop_comment(text)
      expect run_command("release box").exit_code == 0
    }

    expect released() == [sharp("a"), sharp("b")]
  })
}

test "a Somali writer leaves with other Somali comments, and not beside English ones" {
  on_new_machine(() => {
    expect set_up_north(3) == CommandResult {}
    drop_comment("a", "Oak", "so", "2025-05-06")
    drop_comment("b", "Elm", "so", "2025-05-07")
    drop_comment("c", "Elm", "so", "2025-05-20")
    for text in ["d", "e"] { drop_comment(text, "Oak", "en", "2025-05-06") }
    expect run_command("release box").stdout.ends_with("\n2 comments waiting\n")
    heading = "District: North\nLanguage: so\nMonth: 2025-05\n"
    expect released() == ["{heading}\na\n", "{heading}\nb\n", "{heading}\nc\n"]
  })
}

test "a waiting comment keeps its district when its office moves" {
  with_box(() => {
    drop_comment("a", office: "Oak")
    expect run_command("setup box --crowd 2 --office Oak=South") == CommandResult {}
    drop_comment("b", office: "Pier")
    expect run_command("release box") == CommandResult { stdout: "2 comments waiting\n" }
    drop_comment("c")
    expect run_command("release box").exit_code == 0
    blurred = "District: North\nLanguage: en\nDay: 2027-01-09\n"
    expect released() == ["{blurred}\na\n", "{blurred}\nc\n"]
  })
}

test "a damaged file or a stray copy is reported and kept, and joins no crowd" {
  with_box(() => {
    drop_comment("a")
    original = files_in("box/holding/waiting").entry_list()[0]
    (path, contents, problem) = each(
      ("{original.key}~", original.value, "wasn't made by drop"),
      ("box/holding/waiting/{waiting_id(0)}", copy original.value[..30], "is damaged"),
    )
    write_file(path, contents)
    stderr = "crowds: skipped: \"{path}\" {problem}\n"
    expect run_command("release box")
      == CommandResult { exit_code: 1, stdout: "1 comment waiting\n", stderr }
    drop_comment("b")
    expect run_command("release box").exit_code == 1
    expect released() == [sharp("a"), sharp("b")] and read_file(path) == contents
  })
}

test "a crowd doesn't leave without a member that can't be read just then" {
  with_box(() => {
    for text in ["a", "b", "c"] { drop_comment(text) }
    path = files_in("box/holding/waiting").keys()[0]
    main_host().edit_disk(disk => disk.denied = [path])
    expect run_command("release box").exit_code == 1 and released().is_empty()
    main_host().edit_disk(disk => disk.denied = [])
    expect run_command("release box").exit_code == 0
    expect collect_batches() == ["a", "b", "c"]
  })
}
