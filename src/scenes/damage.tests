// Claims that something else has damaged, such as a cleanup.
import file_details
import io
import server/scenarios { CommandResult, main_host, remove_file, run_command, write_file }
import ../box
import ./helpers {
  claim_waiting, claim_without_removing, collect_batches, drop_comment, drop_two_crowds, dry_run,
  expect_damaged, files_in, on_new_machine, pause_at_each_operation, released, set_up_north, setup,
  sharp, with_box, write_manifest,
}

with scenarios

// What a cleanup may do to one of a claimed batch's files.
type Damage = deleted | emptied | renamed | made_a_folder | made_a_link

fn in_claim(name: Str) -> Path { box.claimed("box").inside(name) else panic("it's outside") }

fn damage_file(name: Str, damage: Damage) {
  main_host().run_function(() => {
    path = in_claim(name.trim_prefix("box/holding/claim/"))
    contents = io.read(path)
    io.remove(path)
    match damage {
      :deleted => {}
      :emptied => io.save(path, "")
      :renamed => io.save("{path}.old.txt", contents)
      :made_a_folder => io.make_folders(path)
      :made_a_link => file_details.make_symlink("nowhere", path)
    }
  })
}

// Each field has a place for each of the batch's four comments.
data Cleanup { damages: [Damage?; 4], keeps_original: [Bool; 4] }

test "a claimed batch that has lost comments stays until they're put back" {
  on_new_machine(() => {
    expect set_up_north(3) == CommandResult {}
    for text in ["a", "b", "c"] { drop_comment(text) }
    name = "batch-{"c".repeat(32)}"
    write_manifest(name, main_host().run_function(() => io.list_names("box/holding/waiting")))
    for text in ["a", "b", "c"] {
      write_file("box/holding/claim/batch/{text.repeat(32)}.txt", sharp(text))
      if text != "c" { expect_damaged() }
    }

    expect run_command("release box")
      == CommandResult { stdout: "released 3 comments in {name}\n0 comments waiting\n" }
    expect released() == [sharp("a"), sharp("b"), sharp("c")]
  })
}

test "whatever a claimed batch loses, staff get all of it or none, and no comment is lost" (
  cleanup: Cleanup,
) {
  options = each("", "--by-district")
  with_box(() => {
    // This district's folder is named as a comment's file is.
    expect run_command("{setup} --office Fen={"f".repeat(32)}.txt") == CommandResult {}
    for text in ["a", "b"] { drop_comment(text) }
    for text in ["c", "d"] { drop_comment(text, office: "Fen") }
    claim_waiting(options)
    files = files_in("box/holding/claim/batch").keys()
    for index, original in files_in("box/holding/waiting").keys() {
      if not cleanup.keeps_original[index] { remove_file(original) }
      if cleanup.damages[index] is some(damage) { damage_file(files[index], damage) }
    }

    if cleanup.damages.any(damage => damage is not none) {
      expect_damaged(options)
      if cleanup.keeps_original.has(false) { return }

      // README.md gives this way to go on.
      main_host().run_function(() => io.rename("box/holding/claim", "box/holding/damaged"))
    }

    expect run_command("release box").exit_code == 0 and collect_batches() == ["a", "b", "c", "d"]
  })
}

test "a claim that has lost a whole folder, or its list, is damaged" {
  with_box(() => {
    drop_two_crowds()
    for text in ["e", "f"] { drop_comment(text, office: "Pier", day: "2026-01-09") }
    originals = files_in("box/holding/waiting").filter((_, saved) => not saved.contains("alone"))
    claim_waiting("--by-district")
    for path in originals.keys()[each(0, 1, 5)..] { remove_file(path) }
    lost = each("batch", "batch/North", "batch/South", "manifest.json")
    main_host().run_function(() => io.remove_tree(in_claim(lost)))

    // With no batch and no originals, the claim looks just as it does after a delivery.
    if lost == "batch" and files_in("box/holding/waiting").size == 1 {
      expect run_command("release box") == CommandResult { stdout: "1 comment waiting\n" }
    } else {
      expect_damaged()
    }
  })
}

test "a file that's lost before the last original goes keeps its whole batch from staff" {
  with_box(() => {
    for text in ["a", "b"] { drop_comment(text) }
    (result, was_damaged) = pause_at_each_operation(
      () => run_command("release box"),
      () => {
        files = files_in("box/holding").keys().filter(path => path.ends_with(".txt"))
        if files.is_empty() or files_in("box/holding/waiting").is_empty() { return false }
        remove_file(files[0])
        true
      },
    )

    if was_damaged == true {
      expect result.exit_code == 1 and released().is_empty()
    } else {
      expect result.exit_code == 0 and released() == [sharp("a"), sharp("b")]
    }
  })
}

test "a dry run fails on a damaged claim, as a release does" {
  with_box(() => {
    _ = claim_without_removing()
    write_file("box/holding/claim/manifest.json", "damaged")
    result = dry_run()
    expect result.exit_code == 1 and result == run_command("release box")
  })
}
