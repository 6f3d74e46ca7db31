// A scene runs the real main on a simulated machine. This one tours a box, and the rest are in
// scenes/, by subject.
import io
import server/scenarios { CommandResult, main_host, read_file, run_command, write_file }
import ./scenes/helpers {
  drop_comment, dry_run, expect_damaged, mode_of, on_new_machine, places, refusal, set_clock,
  settings_path, undelivered, waiting_id, write_manifest, write_waiting,
}

test "one box goes through lost settings, an inherited claim, a stray file and a damaged claim"
    with scenarios {
  on_new_machine(() => {
    set_clock("2027-01-09T12:00:00Z")
    origins = [
      "Elm North so 2025-05-06",
      "Elm North so 2025-05-06",
      "Elm North so 2025-05-06",
      "Pier South pt-br 2025-08-04",
      "Pier South pt-br 2025-08-29",
      "Elm North am 2024-02-29",
      "Oak North vi 2024-12-31",
      "Pier South es 2024-07-01",
    ]

    main_host().run_function(() => io.make_private_folders("box/holding/waiting"))
    for index, origin in origins { write_waiting(index + 1, origin, "Comment {index + 1}.", 3) }
    offices = "--office Elm=North --office Oak=North --office Pier=South"
    expect run_command("setup box --crowd 2 {offices}")
      == refusal("a waiting comment was promised a crowd of 3: --crowd can't be less")
    expect run_command("setup box --crowd 3 {offices}") == CommandResult {}

    // A release claimed the first three comments, and then died.
    name = "batch-{"e".repeat(32)}"
    write_manifest(name, [1, 2, 3].map(waiting_id))
    for index, digit in ["a", "b", "c"] {
      contents = "Office: Elm\nLanguage: so\nDay: 2025-05-06\n\nComment {index + 1}.\n"
      write_file("box/holding/claim/batch/North/{digit.repeat(32)}.txt", contents)
    }

    expect dry_run("--by-district")
      == CommandResult { stdout: "0 would leave, 5 would wait\n", stderr: undelivered }
    expect run_command("release box")
      == CommandResult { stdout: "released 3 comments in {name}\n5 comments waiting\n" }
    expect places() == ["North/Comment 1.", "North/Comment 2.", "North/Comment 3."]
    expect mode_of("box/holding/claim") is none

    drop_comment("Muito lento.\r\n", "Pier", "PT-br", "2025-08-31")
    write_file("box/holding/waiting/notes.txt", "Not a comment.\n")
    expect dry_run("--widen --through 2024-12-31 --by-district") == CommandResult {
      exit_code: 1,
      stdout: "3\tOffice: Pier\tLanguage: pt-br\tMonth: 2025-08\n"
        + "3\tPlace: (withheld)\tLanguage: (withheld)\tYear: 2024\n"
        + "3\tFolder: South\n6 would leave, 0 would wait\n",
      stderr: "crowds: skipped: \"box/holding/waiting/notes.txt\" wasn't made by drop\n",
    }

    write_manifest("batch-{"f".repeat(32)}", [6, 7, 8].map(waiting_id))
    expect_damaged()

    settings = read_file(settings_path)
    expect run_command("setup box --crowd 4 --office Fen=West")
      == refusal("this box's crowd size is 3, and can't be changed")
    expect read_file(settings_path) == settings
  })
}
