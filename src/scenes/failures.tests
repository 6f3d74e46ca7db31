// Each comment is released once, even if commands die, race or run out of room.
import io
import tasks
import server/scenarios { CommandResult, main_host, power_loss, run_command }
import ./helpers {
  Operation, busy, by_district, collect_batches, district_folders, drop_comment, drop_two_crowds,
  during_stalled_release, files_in, kill_at_each_operation, kill_release_at,
  pause_at_each_operation, places, released, seen_by_staff, setup, with_box,
}

with scenarios

// Does what the next kiosk would, and returns the rest of the comments that staff get. Nothing may
// come after those, even if the power fails, and only the lone comment may be left.
fn recover() -> List<Text> {
  result = run_command("release box")
  expect result.exit_code == 0 and result.stdout.ends_with("1 comment waiting\n")
  power_loss()
  texts = collect_batches()
  expect run_command("release box") == CommandResult { stdout: "1 comment waiting\n" }
  expect files_in("box/holding").size == 2
  texts
}

const ample_bytes = 600

test "whatever fails in a release, staff get one whole batch, once" {
  with_box(() => {
    drop_two_crowds()
    (command, whole) =
      each(("release box", "/a /b /c /d"), (by_district, "North/a North/b North/c North/d"))

    result = simulate(() => run_command(command))
    expect places().join(" ") == whole
      or (released().is_empty() and district_folders().is_empty() and result.exit_code != 0)
    early = collect_batches()
    expect early + recover() == ["a", "b", "c", "d"]
  })
}

test "a release that's killed at any point is finished by the next" {
  with_box(() => {
    drop_two_crowds()
    kill_at_each_operation("release box")
    power_cut = each("never", "before staff collect", "after staff collect")
    if power_cut == "before staff collect" { power_loss() }

    // Staff see the box and its two folders, and perhaps a batch and its four files, but no draft.
    expect seen_by_staff().count((path, _) => path.starts_with("box")) is 3 | 8
    early = collect_batches()
    if power_cut == "after staff collect" { power_loss() }
    expect early.size is 0 | 4
    expect early + recover() == ["a", "b", "c", "d"]
  })
}

test "a batch that a power cut takes back comes again with the same names" {
  with_box(() => {
    drop_two_crowds()
    kill_at_each_operation("release box")
    copied = files_in("box/released")
    power_loss()
    expect run_command("release box").exit_code == 0
    expect copied.is_empty() or files_in("box/released") == copied
  })
}

test "whatever fails while a killed release is finished, nothing is repeated" (
  operation: Operation,
) {
  with_box(() => {
    drop_two_crowds()
    kill_release_at(operation)
    _ = simulate(() => run_command("release box"))
    early = collect_batches()
    expect early + recover() == ["a", "b", "c", "d"]
  })
}

test "a batch that can't be delivered is kept for the next release" {
  with_box(() => {
    drop_two_crowds()
    main_host().run_function(() => io.remove("box/released"))
    result = run_command("release box")
    expect result.exit_code == 1
      and result.stderr.contains("a delivery to box/released that failed")
    expect run_command(setup).exit_code == 0
    expect recover() == ["a", "b", "c", "d"]
  })
}

test "kiosks that drop and release at once, and fail, repeat and lose nothing" {
  with_box(() => {
    drop_two_crowds()
    texts = ["x", "y", "z"]
    drops = simulate(() => tasks.map_index(3, kiosk => {
      command = "drop box --office Elm --language en --date 2027-01-09"
      dropped = run_command(command, input: texts[kiosk])
      _ = run_command("release box")
      dropped
    }))

    early = collect_batches()
    for text in ["e", "f"] { drop_comment(text) }  // These are company for any that are left.
    got = (early + recover()).sorted()
    expect got.first_items(6) == ["a", "b", "c", "d", "e", "f"]
    expect Set.of(got).size == got.size and got[6..].all(text => texts.has(text))

    // A drop that failed may have been kept all the same.
    for kiosk, text in texts { expect drops[kiosk].exit_code != 0 or got.has(text) }
  })
}

test "a stalled release holds up other releases, but never a drop" {
  with_box(() => {
    drop_two_crowds()
    second = during_stalled_release(() => {
      drop_comment("late", office: "Pier")
      run_command("release box --wait 1s")
    })

    expect second == busy
    expect run_command("release box").exit_code == 0
    expect collect_batches() == ["a", "alone", "b", "c", "d", "late"]
  })
}

test "a release doesn't disturb a drop that's under way" {
  with_box(() => {
    drop_comment("a")
    (_, meanwhile) =
      pause_at_each_operation(() => drop_comment("b"), () => run_command("release box").exit_code)

    expect meanwhile is none or meanwhile == 0
    expect run_command("release box").exit_code == 0
    expect collect_batches() == ["a", "b"]
  })
}

test "a release that runs out of room doesn't keep the kiosks from dropping" {
  with_box(() => {
    for text in ["a", "b"] { drop_comment(text.repeat(5000)) }
    main_host().edit_disk(disk => disk.free_bytes = 8000)
    expect run_command("release box").exit_code == 1
    drop_comment("c")
  })
}

test "however little room there is, a command works or leaves the box as it was" {
  with_box(() => {
    drop_two_crowds()
    command = each(
      "release box",
      by_district,
      "drop box --office Elm --language en",
      "{setup} --office Bay=West",
    )
    free_bytes = 10 * each(0..=ample_bytes / 10)
    before = files_in("box")
    main_host().edit_disk(disk => disk.free_bytes = free_bytes)
    if run_command(command, input: "e").exit_code != 0 {
      expect free_bytes < ample_bytes  // So no point at which it could run out was left out.
      expect files_in("box") == before
      expect main_host().edit_disk(disk => disk.free_bytes) == free_bytes
    }
  })
}
