// What staff can see of a box, and who may open it or write in it.
import file_details
import io
import server/scenarios {
  CommandResult, main_host, power_loss, read_file, run_command, start_command, wait, write_file,
}
import ../box
import ./helpers {
  batch_name, collect_batches, drop_comment, files_in, mode_of, on_new_machine,
  pause_at_each_operation, put_back, refusal, released, seen_by_staff, settings_path, setup, sharp,
  with_box,
}

with scenarios

// Whether the text has any eight characters in a row from the name.
fn echoes(text: Str, name: Str) -> Bool {
  any start in 0..=name.size - 8 { text.contains(name[start..start + 8]) }
}

// Expects a drop and a release, even a dry run, to be refused, and to change no file.
fn expect_both_refused(message: Str) {
  before = files_in("box")
  expect run_command("drop box --office Elm --language en", input: "c") == refusal(message)
  expect run_command("release box") == refusal(message)
  expect run_command("release box --dry-run") == refusal(message)
  expect files_in("box") == before
}

test "the names that staff get owe nothing to the names that comments waited under" {
  with_box(() => {
    for text in ["a", "b", "c"] { drop_comment(text) }
    originals = files_in("box/holding/waiting")
    var seen_names = originals.keys().map(path => copy path.last_bytes(37).trim_suffix(".json"))

    // The same files are released twice, so a name that's worked out from them would come again.
    for _ in 0..2 {
      put_back(originals)
      expect run_command("release box").exit_code == 0
      paths = files_in("box/released").keys()
      expect paths.all(path => not seen_names.any(name => echoes(path, name)))
      seen_names.append(paths.map(path => copy path.last_bytes(36).trim_suffix(".txt")))
      seen_names.push(batch_name().last_bytes(32))
      expect collect_batches() == ["a", "b", "c"]
    }
  })
}

test "staff see no trace of a drop, or of a release that has nothing for them" {
  with_box(() => {
    for text in ["a", "b"] { drop_comment(text) }
    expect run_command("release box").exit_code == 0
    before = seen_by_staff()

    // They're the box, its two folders, the batch and its two files.
    expect before.count((path, _) => path.starts_with("box")) == 6
    wait(1h)
    drop_comment("c")
    expect seen_by_staff() == before
    expect run_command("drop box --office Ash --language en", input: "d").exit_code == 1
    expect run_command("release box") == CommandResult { stdout: "1 comment waiting\n" }
    expect seen_by_staff() == before
  })
}

test "staff see no trace of a drop that fails or dies" {
  with_box(() => {
    before = seen_by_staff()
    wait(1h)
    command = "drop box --office Elm --language en --date 2027-01-09"
    _ = simulate(() => run_command(command, input: "a"))
    expect seen_by_staff() == before
  })
}

test "a box that others can open is refused until setup closes it" {
  with_box(() => {
    for text in ["a", "b"] { drop_comment(text) }
    folder = if each(true, false) { box.holding("box") } else { box.waiting("box") }
    permission = each(0o040, 0o020, 0o010, 0o004, 0o002, 0o001)
    main_host().run_function(() => file_details.chmod(folder, 0o700 | permission))
    expect_both_refused("\"{folder}\" is open to other accounts: run setup to close it")
    expect run_command(setup)
      == CommandResult { stderr: "crowds: closed {folder}, which was open to other accounts\n" }
    power_loss()
    expect mode_of(folder) == 0o700
    expect run_command("release box").exit_code == 0 and released() == [sharp("a"), sharp("b")]
  })
}

test "a box that's opened while a comment is being typed doesn't get it" {
  with_box(() => {
    kiosk = start_command("drop box --office Elm --language en", has_terminal: true)
    wait(1m)
    main_host().run_function(() => file_details.chmod("box/holding", 0o755))
    kiosk.type_text("a\n")
    kiosk.close_input()
    expect kiosk.wait_for_exit(1m) == 1 and kiosk.terminal_output().contains("is open to other")
    expect files_in("box/holding/waiting").is_empty()
  })
}

test "another account's box or private folder is refused, even by root" {
  with_box(() => {
    for text in ["a", "b"] { drop_comment(text) }
    folders: List<Path> = ["box", box.holding("box"), box.waiting("box")]
    folder = folders[each(0..folders.size)]
    main_host().run_function(() => file_details.chown(folder, user: 1000, group: none))
    expect_both_refused("\"{folder}\" belongs to another account")
    expect run_command(setup).exit_code == 1
  })
}

test "a box that others can write in is refused, and setup leaves its mode alone" {
  with_box(() => {
    for text in ["a", "b"] { drop_comment(text) }
    mode = each(0o775, 0o757, 0o1777)
    main_host().run_function(() => file_details.chmod("box", mode))
    message = `"box" can be changed by other accounts: run chmod go-w on it`
    expect_both_refused(message)
    expect run_command(setup) == refusal(message) and mode_of("box") == mode
    main_host().run_function(() => file_details.chmod("box", each(0o755, 0o750, 0o711, 0o2755)))
    expect run_command("release box").exit_code == 0 and released() == [sharp("a"), sharp("b")]
  })
}

test "staff who can write in the box can't swap in a smaller crowd size" {
  on_new_machine(() => {
    expect run_command("setup box --crowd 5 --office Elm=North") == CommandResult {}
    for text in ["a", "b"] { drop_comment(text) }
    main_host().run_function(() => {
      file_details.chmod("box", 0o775)
      io.rename("box/holding", "box/aside")
    })

    // Their own folder stands in for the real one until some point in the release.
    write_file(settings_path, `{"crowd_size":2,"districts":{}}`)
    _ = pause_at_each_operation(
      () => run_command("release box"),
      () => main_host().run_function(() => {
        io.remove_tree("box/holding")
        io.rename("box/aside", "box/holding")
      }),
    )

    expect released() == []
  })
}

test "setup makes no box on a disk that can't keep a folder private" {
  on_new_machine(() => {
    main_host().edit_disk(disk => disk.fixed_mode = 0o755)
    expect run_command(setup).exit_code == 1 and read_file(settings_path) is none
  })
}
