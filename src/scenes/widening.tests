// Releases with --widen and --through.
import server/scenarios { CommandResult, run_command }
import ./helpers {
  batch_name, collect_batches, drop_comment, edit_settings, files_in, promise_refusal, released,
  set_clock, with_box_in_zone, with_old_comments,
}

with scenarios

test "a release that widens puts all of its crowds in one batch" {
  with_old_comments(() => {
    result = run_command("release box --widen")
    batch = batch_name()
    expect result
      == CommandResult { stdout: "released 10 comments in {batch}\n3 comments waiting\n" }
    expect files_in("box/released/{batch}").values().sorted() == [
      "District: North\nLanguage: (withheld)\nQuarter: 2025-Q3\n\n5\n",
      "District: North\nLanguage: (withheld)\nQuarter: 2025-Q3\n\n6\n",
      "Office: Elm\nLanguage: en\nDay: 2025-05-06\n\n1\n",
      "Office: Elm\nLanguage: en\nDay: 2025-05-06\n\n2\n",
      "Office: Elm\nLanguage: so\nQuarter: 2025-Q1\n\n3\n",
      "Office: Elm\nLanguage: so\nQuarter: 2025-Q1\n\n4\n",
      "Office: Pier\nLanguage: es\nYear: 2025\n\n7\n",
      "Office: Pier\nLanguage: es\nYear: 2025\n\n8\n",
      "Place: (withheld)\nLanguage: en\nYear: 2024\n\n10\n",
      "Place: (withheld)\nLanguage: en\nYear: 2024\n\n9\n",
    ]
  })
}

test "only --widen widens, and no further than --through" {
  with_old_comments(() => {
    expect run_command("release box").exit_code == 0 and collect_batches() == ["1", "2"]
    expect run_command("release box --widen --through 2025-09-29").exit_code == 0
    expect collect_batches() == ["10", "3", "4", "9"]
    expect run_command("release box --widen --through 2025-09-30").exit_code == 0
    expect collect_batches() == ["5", "6"]
  })
}

test "wider labels need the box's crowd size, and are refused over a promise" {
  with_old_comments(() => {
    command = "release box --widen --through 2025-12-30"
    edit_settings(3)
    expect run_command(command) == CommandResult { stdout: "13 comments waiting\n" }
    drop_comment("promised more")
    edit_settings(2)
    expect run_command(command) == promise_refusal(3) and released().is_empty()
  })
}

test "a comment that's dropped late into a closed period needs a crowd of its own" {
  with_old_comments(() => {
    expect run_command("release box --widen").exit_code == 0 and collect_batches().size == 10
    drop_comment("a", day: "2024-03-01")
    expect run_command("release box --widen") == CommandResult { stdout: "4 comments waiting\n" }
    drop_comment("b", day: "2024-03-01")
    expect run_command("release box --widen").exit_code == 0
    heading = "Office: Elm\nLanguage: en\nDay: 2024-03-01\n"
    expect released() == ["{heading}\na\n", "{heading}\nb\n"]
  })
}

test "--through is refused without --widen, or unless its day is over" {
  with_old_comments(() => {
    (options, message) = each(
      ("--through 2025-12-31", "--through needs --widen"),
      ("--widen --through 2027-01-09", "--through has to be before today, 2027-01-09"),
      ("--widen --through 2999-12-31", "--through has to be before today, 2027-01-09"),
      ("--widen --through 2025-02-30", "--through"),
    )
    before = files_in("box")
    result = run_command("release box {options}{each("", " --dry-run")}")
    expect result.exit_code == 2 and result.stdout == "" and result.stderr.contains(message)
    expect files_in("box") == before
  })
}

test "a quarter closes at the releaser's midnight" {
  // In the last zone the clocks go forward on 31 March, which is 23 hours long.
  (zone_rule, offset) = each(
    ("UTC", "Z"),
    ("EAST-5:45", "+05:45"),
    ("WEST8", "-08:00"),
    ("CET-1CEST,M3.5.0,M10.5.0/3", "+02:00"),
  )
  command = each("release box --widen", "release box --widen --through 2024-03-31")
  with_box_in_zone(zone_rule, () => {
    for day in ["2024-01-01", "2024-03-31"] { drop_comment("a", day: day) }
    set_clock("2024-03-31T23:59:59{offset}")
    expect run_command(command).exit_code == if command.contains("--through") { 2 } else { 0 }
    expect released().is_empty()
    set_clock("2024-04-01T00:00:00{offset}")
    expect run_command(command).exit_code == 0
    labeled = "Office: Elm\nLanguage: en\nQuarter: 2024-Q1\n\na\n"
    expect released() == [labeled, labeled]
  })
}

test "only a release that widens needs to know its time zone" {
  with_box_in_zone("No/Where", () => {
    for text in ["a", "b"] { drop_comment(text) }
    expect run_command("release box --widen").exit_code == 1 and released().is_empty()
    expect run_command("release box").exit_code == 0 and released().size == 2
  })
}
