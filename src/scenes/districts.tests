// The folders that --by-district makes, and that its dry run lists.
import io
import tasks
import server/scenarios { CommandResult, main_host, power_loss, run_command, wait }
import ./helpers {
  Cards, batch_name, by_district, claim_without_removing, collect_batches, district_folders,
  drop_comment, dry_run, edit_settings, files_in, has_claimed_batch, kill_at_each_operation,
  on_new_machine, pause_at_each_operation, places, put_back, race_commands, refusal, released,
  released_crowds, seen_by_staff, set_clock, setup, undelivered, with_box, with_old_comments,
  within_batch, write_waiting,
}

with scenarios

// Runs a scene early in 2027, with a box of 10 comments from four districts.
fn with_four_districts(scene: fn()) {
  with_box(() => {
    set_clock("2027-01-09T12:00:00Z")
    expect run_command("{setup} --office 'Quay=East Bay' --office Fen=West") == CommandResult {}
    for text in ["1", "2"] { drop_comment(text, "Elm", "en", "2025-05-06") }
    drop_comment("3", "Elm", "so", "2025-06-02")
    drop_comment("4", "Oak", "so", "2025-06-02")
    for text in ["5", "6", "7"] { drop_comment(text, "Pier", "en", "2025-05-06") }
    drop_comment("8", "Quay", "es", "2025-07-01")
    drop_comment("9", "Quay", "es", "2025-09-30")
    drop_comment("10", "Fen", "vi", "2024-03-03")
    scene()
  })
}

type CardNumber = Int where 0 <= it < 14

test "--by-district sorts a batch, and changes neither its files nor its report" {
  with_old_comments(() => {
    originals = files_in("box/holding/waiting")
    expect run_command("release box --widen").exit_code == 0 and district_folders().is_empty()
    unsorted = released()
    _ = collect_batches()
    put_back(originals)
    result = run_command("{by_district} --widen --through 2025-12-31 --wait 5s")
    batch = batch_name()
    expect result
      == CommandResult { stdout: "released 10 comments in {batch}\n3 comments waiting\n" }
    expect released() == unsorted and district_folders() == ["North", "South"]

    // The place of 9 and 10 is withheld.
    expect places().join(" ")
      == "/10 /9 North/1 North/2 North/3 North/4 North/5 North/6 South/7 South/8"
  })
}

test "a district whose comments all wait gets no folder" {
  with_box(() => {
    drop_comment("alone", office: "Pier")
    expect run_command(by_district) == CommandResult { stdout: "1 comment waiting\n" }
    expect seen_by_staff().count((path, _) => path.starts_with("box")) == 3
    for text in ["a", "b"] { drop_comment(text) }
    expect run_command(by_district).exit_code == 0 and district_folders() == ["North"]
  })
}

test "a district's comments aren't a crowd just for sharing a folder" {
  with_four_districts(() => {
    edit_settings(4)
    expect run_command(by_district) == CommandResult { stdout: "10 comments waiting\n" }
    expect dry_run("--by-district") == CommandResult { stdout: "0 would leave, 10 would wait\n" }
  })
}

test "only a name that may be a folder's is listed and made, exactly as it's spelled" {
  longest = "x".repeat(255)
  districts: List<Text> = [
    "north",
    "North",
    "Île",
    "Hill/Dale",
    "..",
    ".west",
    longest,
    "é".repeat(128),
  ]
  with_box(() => {
    var stdout = ""
    for index, district in districts {
      office = "ABCDEFGH"[index..index + 1]
      expect run_command("{setup} --office {office}={district}") == CommandResult {}
      for _ in 0..2 { drop_comment(office, office, day: "2025-05-06") }
      stdout.add("2\tOffice: {office}\tLanguage: en\tDay: 2025-05-06\n")
    }

    folders: List<Text> = ["North", "north", longest, "Île"]
    for name in folders { stdout.add("2\tFolder: {name}\n") }
    stdout.add("16 would leave, 0 would wait\n")
    expect dry_run("--by-district") == CommandResult { stdout }
    expect run_command(by_district).exit_code == 0 and district_folders() == folders
    expect places().join(" ")
      == "/D /D /E /E /F /F /H /H North/B North/B north/A north/A "
        + "{longest}/G {longest}/G Île/C Île/C"
  })
}

test "an office's move takes its crowds whole to the new district" {
  with_box(() => {
    for text in ["a", "b"] { drop_comment(text, office: "Oak") }
    for text in ["c", "d"] { drop_comment(text, office: "Oak", language: "so") }
    expect run_command("setup box --crowd 2 --office Oak=South") == CommandResult {}
    late = each(1, 2)
    for _ in 0..late { drop_comment("e", office: "Oak") }
    expect run_command(by_district).exit_code == 0 and district_folders() == ["South"]
    expect places().join(" ") == "South/a South/b South/c South/d{" South/e".repeat(late)}"
  })
}

test "a folder doesn't show that a month's crowd wrote before its office moved" {
  with_box(() => {
    drop_comment("a", office: "Oak", day: "2025-05-01")
    drop_comment("b", office: "Oak", day: "2025-05-02")
    expect run_command("setup box --crowd 2 --office Oak=South") == CommandResult {}
    expect run_command(by_district).exit_code == 0 and places() == ["South/a", "South/b"]
    heading = "Office: Oak\nLanguage: en\nMonth: 2025-05\n"
    expect released() == ["{heading}\na\n", "{heading}\nb\n"]
  })
}

test "a comment that's dropped after its office moved never lands in the old district" {
  with_box(() => {
    for text in ["a", "b"] { drop_comment(text, office: "Oak") }
    (result, meanwhile) = pause_at_each_operation(
      () => run_command(by_district),
      () => {
        moved = run_command("setup box --crowd 2 --office Oak=South")
        drop_comment("late", office: "Oak")
        moved
      },
    )

    expect result.exit_code == 0 and (meanwhile is none or meanwhile == CommandResult {})
    expect places().join(" ") is "South/a South/b South/late" | "South/a South/b"
      | "North/a North/b"
  })
}

test "whenever an office moves, the listed folders are made, and follow headings and settings" (
  cards: Cards,
  moved_at: CardNumber,
) {
  options = each("", "--widen")
  with_box(() => {
    set_clock("2027-01-09T12:00:00Z")

    // Each comment's text is its office's district at the time.
    for index, card in cards {
      if index == moved_at {
        expect run_command("setup box --crowd 2 --office Oak=South") == CommandResult {}
      }

      is_south = card.office == :pier or (card.office == :oak and index >= moved_at)
      day = "2025-{(1 + card.month % 4).zero_pad(2)}-15"
      drop_comment(
        if is_south { "South" } else { "North" },
        card.office.title,
        card.tongue.name,
        day,
      )
    }

    originals = files_in("box/holding/waiting")
    listed = dry_run("--by-district {options}").stdout.lines()
    expect run_command("{by_district} {options}").exit_code == 0
    made = district_folders().map(name => {
      "{places().count(place => place.starts_with("{name}/"))}\tFolder: {name}"
    })

    expect listed.filter(line => line.contains("Folder: ")).map(line => "{line}") == made
    found = released_crowds()
    expect Set.of(found.map(((_, heading), _) => heading)).size == found.size
    for (folder, heading), texts in found {
      expect within_batch(folder) == match heading.lines()[0] {
        "Office: Elm" | "District: North" => "North"
        "Office: Pier" | "District: South" => "South"
        "Office: Oak" => if moved_at < cards.size { "South" } else { "North" }
        else => ""
      }

      if heading.starts_with("District: ") {
        expect texts.all(text => text == within_batch(folder))
      }
    }

    // The same comments leave without the option, with the same headings.
    sorted = released()
    _ = collect_batches()
    put_back(originals)
    expect run_command("release box {options}").exit_code == 0 and released() == sorted
  })
}

test "a claimed batch is delivered as it was laid out, whatever the next release's options" {
  with_box(() => {
    for text in ["a", "b"] { drop_comment(text) }
    (first, next) = each((by_district, "release box"), ("release box", by_district))
    kill_at_each_operation(first)
    if each(false, true) { power_loss() }
    writer = if has_claimed_batch() or not released().is_empty() { first } else { next }
    expect run_command(next).exit_code == 0
    folder = if writer == by_district { "North" } else { "" }
    expect places() == ["{folder}/a", "{folder}/b"]
    expect district_folders().join(" ") == folder and files_in("box/holding").size == 1
  })
}

test "releases with and without --by-district race, and one of them lays out the batch" {
  with_box(() => {
    for text in ["a", "b"] { drop_comment(text) }
    (sorted, flat) = race_commands(by_district, "release box")
    is_sorted = sorted.stdout.starts_with("released")
    expect flat.stdout.starts_with("released") != is_sorted
    expect places().join(" ") == if is_sorted { "North/a North/b" } else { "/a /b" }
  })
}

test "settings that are lost during a wait only stop a release that has a batch to lay out" {
  with_box(() => {
    has_crowd = each(false, true)
    is_dry_run = each(false, true)
    for _ in 0..if has_crowd { 2 } else { 1 } { drop_comment("a") }
    command = if is_dry_run { "{by_district} --dry-run" } else { by_district }
    (_, result) = tasks.all(
      () => main_host().run_function(() => {
        _lock = io.lock("box/holding/")
        _ = tasks.sleep(10s)
        io.remove("box/holding/settings.json")
      }),
      () => {
        wait(1s)
        run_command(command)
      },
    )

    // A dry run reads them again even if nobody would leave.
    expect result
      == if has_crowd or is_dry_run {
        refusal(`"box" isn't a box: run setup first`)
      } else {
        CommandResult { stdout: "1 comment waiting\n" }
      }
  })
}

test "a dry run lists the folders between the crowds and the totals" {
  with_four_districts(() => {
    three = "2\tDistrict: North\tLanguage: so\tDay: 2025-06-02\n"
      + "2\tOffice: Elm\tLanguage: en\tDay: 2025-05-06\n"
      + "3\tOffice: Pier\tLanguage: en\tDay: 2025-05-06\n"
    quay = "2\tOffice: Quay\tLanguage: es\tQuarter: 2025-Q3\n"
    folders = "4\tFolder: North\n3\tFolder: South\n"
    (options, stdout) = each(
      ("--by-district", "{three}{folders}7 would leave, 3 would wait\n"),
      ("", "{three}7 would leave, 3 would wait\n"),
      (
        "--by-district --widen --through 2025-09-30 --wait 5s",
        "{three}{quay}2\tFolder: East Bay\n{folders}9 would leave, 1 would wait\n",
      ),
    )
    expect dry_run(options) == CommandResult { stdout }
  })
}

test "a dry run lists no folder of a batch that's already claimed" {
  with_box(() => {
    _ = claim_without_removing()
    for text in ["c", "d"] { drop_comment(text, office: "Pier") }
    crowd = "2\tOffice: Pier\tLanguage: en\tDay: 2027-01-09\n"
    stdout = "{crowd}2\tFolder: South\n2 would leave, 0 would wait\n"
    expect dry_run("--by-district") == CommandResult { stdout, stderr: undelivered }
    expect run_command(by_district).exit_code == 0
    expect places() == ["/a", "/b", "South/c", "South/d"]
  })
}

test "a dry run keeps languages together, and sorts moved and unknown offices" {
  on_new_machine(() => {
    south = "--office Pier=South --office Quay=South"
    expect run_command("setup box --crowd 3 --office Elm=North --office Oak=North {south}")
      == CommandResult {}
    origins = [
      "Oak North so 2025-05-06, Elm North so 2025-05-07, Elm North so 2025-05-20",
      "Oak North en 2025-05-06, Oak North en 2025-05-06",
      "Pier North en 2025-07-01, Pier North en 2025-07-02, Pier North en 2025-07-02",
      "Quay North en 2025-08-04, Quay South en 2025-08-04",
      "Quay South en 2025-08-04, Quay South en 2025-08-04",
      "Fen West en 2025-09-01, Fen West en 2025-09-01, Fen West en 2025-09-01",
      "Pier North es 2025-10-01, Elm North es 2025-10-01, Oak North es 2025-10-01",
      "Elm North en 2025-11-03, Elm North so 2025-11-03, Elm North vi 2025-11-03",
    ]

    for index, origin in origins.join(",").split(',').list() {
      write_waiting(index, origin, "a", promised: 3)
    }

    stdout = "3\tDistrict: North\tLanguage: es\tDay: 2025-10-01\n"
      + "3\tDistrict: North\tLanguage: so\tMonth: 2025-05\n"
      + "3\tOffice: Elm\tLanguage: (withheld)\tDay: 2025-11-03\n"
      + "3\tOffice: Fen\tLanguage: en\tDay: 2025-09-01\n"
      + "3\tOffice: Pier\tLanguage: en\tMonth: 2025-07\n"
      + "4\tOffice: Quay\tLanguage: en\tDay: 2025-08-04\n"
      + "9\tFolder: North\n7\tFolder: South\n19 would leave, 2 would wait\n"
    expect dry_run("--by-district") == CommandResult { stdout }
  })
}
