// What --dry-run lists, and that it changes nothing. Its lines for folders are in districts.tests.
import server/scenarios { CommandResult, power_loss, read_file, run_command, write_file }
import ./helpers {
  Cards, busy, claim_without_removing, collect_batches, drop_comment, drop_two_crowds, dry_run,
  during_stalled_release, edit_settings, files_in, has_claimed_batch, kill_at_each_operation,
  promise_refusal, race_commands, released, released_crowds, set_clock, undelivered, with_box,
  with_old_comments,
}

with scenarios

test "a dry run lists each crowd that would leave, and the totals" {
  with_old_comments(() => {
    day = "2\tOffice: Elm\tLanguage: en\tDay: 2025-05-06\n"
    first = "2\tOffice: Elm\tLanguage: so\tQuarter: 2025-Q1\n"
    third = "2\tDistrict: North\tLanguage: (withheld)\tQuarter: 2025-Q3\n"
    year = "2\tOffice: Pier\tLanguage: es\tYear: 2025\n"
    anywhere = "2\tPlace: (withheld)\tLanguage: en\tYear: 2024\n"
    (options, stdout) = each(
      ("", "{day}2 would leave, 11 would wait\n"),
      ("--widen --through 2025-09-29", "{day}{first}{anywhere}6 would leave, 7 would wait\n"),
      (
        "--widen --through 2025-09-30",
        "{third}{day}{first}{anywhere}8 would leave, 5 would wait\n",
      ),
      ("--widen", "{third}{day}{first}{year}{anywhere}10 would leave, 3 would wait\n"),
    )
    expect dry_run(options) == CommandResult { stdout }
  })
}

test "a release makes exactly the crowds that its dry run listed" (cards: Cards) {
  options = each("", "--widen", "--widen --through 2025-09-30")
  with_box(() => {
    set_clock("2026-05-01T12:00:00Z")
    for card in cards {
      day = "{2025 + card.month / 12}-{(1 + card.month % 12).zero_pad(2)}-15"
      drop_comment("a", card.office.title, card.tongue.name, day)
    }

    listed = dry_run(options)
    expect run_command("release box {options}").exit_code == 0
    made = released_crowds().map(((_, heading), texts) => (heading.replace("\n", "\t"), texts.size))
    lines = made.sorted().map(((heading, size)) => "{size}\t{heading}\n").join("")
    totals = "{released().size} would leave, {files_in("box/holding/waiting").size} would wait\n"
    expect listed == CommandResult { stdout: lines + totals }
  })
}

test "a dry run reports skipped files, and is refused, as a release is" {
  with_box(() => {
    drop_comment("a")
    write_file("box/holding/waiting/stray", "")
    stderr = "crowds: skipped: \"box/holding/waiting/stray\" wasn't made by drop\n"
    expect dry_run()
      == CommandResult { exit_code: 1, stdout: "0 would leave, 1 would wait\n", stderr }
    edit_settings(3)
    drop_comment("b")
    edit_settings(2)
    expect dry_run() == promise_refusal(3)
  })
}

test "a dry run waits its turn" {
  with_box(() => {
    drop_two_crowds()
    expect during_stalled_release(() => run_command("release box --dry-run --wait 1s")) == busy
  })
}

test "a dry run that races a release sees the box before it or after it" {
  with_box(() => {
    drop_two_crowds()
    before = dry_run()
    (listed, _) = race_commands("release box --dry-run", "release box")
    expect listed == before or listed == CommandResult { stdout: "0 would leave, 1 would wait\n" }
    expect collect_batches() == ["a", "b", "c", "d"]
  })
}

test "wherever a release was killed, a dry run lists just what the next one will add" {
  with_box(() => {
    set_clock("2028-06-01T12:00:00Z")
    drop_comment("a", day: "2027-01-09")
    drop_comment("b", day: "2027-02-09")
    kill_at_each_operation("release box --widen")
    if each(false, true) { power_loss() }

    // This would join the other two, unless they've been claimed.
    drop_comment("c", day: "2027-03-09")
    is_taken = has_claimed_batch() or not released().is_empty()
    crowd = "3\tOffice: Elm\tLanguage: en\tQuarter: 2027-Q1\n3 would leave, 0 would wait\n"
    expect dry_run("--widen") == CommandResult {
      stdout: if is_taken { "0 would leave, 1 would wait\n" } else { crowd },
      stderr: if has_claimed_batch() { undelivered } else { "" },
    }

    expect run_command("release box --widen").exit_code == 0
    expect collect_batches().join("") == if is_taken { "ab" } else { "abc" }
  })
}

test "like a release, a dry run doesn't mind a claimed comment's promise or file" {
  with_box(() => {
    path = claim_without_removing()[0]
    saved = read_file(path) else panic("it's missing")
    write_file(path, each("damaged", saved.replace(`"promised":2`, `"promised":9`)))
    expect dry_run()
      == CommandResult { stdout: "0 would leave, 0 would wait\n", stderr: undelivered }
    expect run_command("release box").exit_code == 0 and collect_batches() == ["a", "b"]
  })
}

test "a dry run that's refused over a promise still tells of a claimed batch" {
  with_box(() => {
    _ = claim_without_removing()
    edit_settings(3)
    drop_comment("c")
    edit_settings(2)
    refused = promise_refusal(3)
    expect dry_run() == CommandResult { ..refused, stderr: undelivered + refused.stderr }
  })
}

test "whatever fails in a dry run, it changes nothing and gives no wrong totals" {
  with_box(() => {
    _ = claim_without_removing()
    drop_two_crowds()
    power_loss()
    expected = dry_run()
    before = files_in("box")
    result = simulate(() => run_command("release box --dry-run"))
    expect result.exit_code != 0 or result.stdout == expected.stdout
    expect files_in("box") == before
  })
}
