// A comment is promised its box's crowd size, whatever later happens to the settings.
import io
import server/scenarios {
  CommandResult, main_host, read_file, remove_file, run_command, start_command, wait, write_file,
}
import ./helpers {
  Operation, collect_batches, drop_comment, drop_two_crowds, edit_settings, files_in,
  kill_release_at, on_new_machine, pause_at_each_operation, promise_refusal, refusal, released,
  released_crowds, set_up_north, settings_path, setup, sharp, waiting_id, with_box,
  write_older_comment,
}

with scenarios

type SmallCrowd = Int where 2 <= it <= 4

type Incident =
  | dropped(at_oak: Bool)
  | released
  | release_killed(Operation)
  | settings_lost
  | settings_edited(SmallCrowd)
  | settings_made_again(SmallCrowd)

type History = List<Incident> where it.size <= 16

test "a release is refused while the settings give less than was promised" {
  on_new_machine(() => {
    expect set_up_north(17) == CommandResult {}
    for text in ["a", "b"] { drop_comment(text) }
    edit_settings(2)
    before = files_in("box")
    expect run_command("release box") == promise_refusal(17) and files_in("box") == before
    edit_settings(17)
    expect run_command("release box") == CommandResult { stdout: "2 comments waiting\n" }
  })
}

test "one comment's larger promise holds back every crowd" {
  with_box(() => {
    for text in ["a", "b"] { drop_comment(text) }
    for crowd_size in [4, 9, 3] {
      edit_settings(crowd_size)
      drop_comment("c", day: "202{crowd_size}-01-09")
    }

    edit_settings(each(2, 8))
    before = files_in("box")
    expect run_command("release box") == promise_refusal(9) and files_in("box") == before
  })
}

test "a comment keeps its promise if the settings shrink while it's being typed" {
  on_new_machine(() => {
    expect set_up_north(5) == CommandResult {}
    kiosk = start_command("drop box --office Elm --language en", has_terminal: true)
    wait(1m)
    remove_file(settings_path)
    expect set_up_north(2) == CommandResult {}
    kiosk.type_text("a\n")
    kiosk.close_input()
    expect kiosk.wait_for_exit(1m) == 0 and run_command("release box") == promise_refusal(5)
  })
}

test "a comment with no recorded promise goes by the settings" {
  on_new_machine(() => {
    write_older_comment("older")
    expect set_up_north(2).exit_code == 0
    expect run_command("release box") == CommandResult { stdout: "1 comment waiting\n" }
    drop_comment("newer")
    expect run_command("release box").exit_code == 0
    expect released() == [sharp("newer"), sharp("older")]
  })
}

test "a release that's refused over a promise still delivers an earlier claim" {
  with_box(() => {
    for text in ["a", "b"] { drop_comment(text) }
    main_host().run_function(() => io.remove("box/released"))
    expect run_command("release box").exit_code == 1 and run_command(setup).exit_code == 0
    edit_settings(3)
    for text in ["c", "d"] { drop_comment(text) }
    edit_settings(2)
    expect run_command("release box") == promise_refusal(3)
    expect collect_batches() == ["a", "b"] and files_in("box/holding/waiting").size == 2
  })
}

test "setup doesn't replace lost settings with less than was promised" {
  on_new_machine(() => {
    expect set_up_north(5) == CommandResult {}
    for text in ["a", "b"] { drop_comment(text) }
    remove_file(settings_path)
    before = files_in("box")
    result = set_up_north(each(2, 4))
    expect result.exit_code == 1 and result.stderr.contains("5") and files_in("box") == before
    crowd_size = each(5, 6)
    expect set_up_north(crowd_size) == CommandResult {}
    for count in 2..crowd_size {
      expect run_command("release box") == CommandResult { stdout: "{count} comments waiting\n" }
      drop_comment("more")
    }

    expect run_command("release box").exit_code == 0 and released().size == crowd_size
  })
}

test "setup goes by the largest promise, whatever else is waiting" {
  with_box(() => {
    for crowd_size in [4, 9, 3] {
      edit_settings(crowd_size)
      drop_comment("a")
    }

    write_older_comment("older")
    write_file("box/holding/waiting/{waiting_id(0)}", "damaged")
    write_file("box/holding/waiting/stray", "")
    remove_file(settings_path)
    expect set_up_north(8)
      == refusal("a waiting comment was promised a crowd of 9: --crowd can't be less")
    expect set_up_north(9) == CommandResult {}
  })
}

test "whatever fails, setup doesn't overlook a promise" {
  on_new_machine(() => {
    expect set_up_north(3) == CommandResult {}
    drop_comment("a")
    remove_file(settings_path)
    expect simulate(() => set_up_north(2)).exit_code != 0 and read_file(settings_path) is none
  })
}

test "lost settings can be made again while a release removes comments" {
  with_box(() => {
    drop_two_crowds()
    remove_file(settings_path)
    (result, meanwhile) = pause_at_each_operation(
      () => run_command(setup),
      () => {
        // This stands for a release that had read the settings before they were lost.
        edit_settings(2)
        exit_code = run_command("release box").exit_code
        remove_file(settings_path)
        exit_code
      },
    )

    expect result == CommandResult {}
    expect meanwhile is none or meanwhile == 0
  })
}

test "whatever happens to the settings, no crowd is smaller than a member was promised" (
  history: History,
) {
  on_new_machine(() => {
    expect set_up_north(3) == CommandResult {}

    // Each comment's text is the size that its writer was promised.
    for text in ["3", "3"] { drop_comment(text) }
    var crowd_size: Int? = 3, dropped = 2
    for incident in history {
      match incident {
        :dropped(at_oak) => if crowd_size is some(size) {
          drop_comment("{size}", office: if at_oak { "Oak" } else { "Elm" })
          dropped += 1
        }
        :released => _ = run_command("release box")
        :release_killed(operation) => kill_release_at(operation)
        :settings_lost => {
          remove_file(settings_path)
          crowd_size = none
        }
        :settings_edited(size) => {
          edit_settings(size)
          crowd_size = size
        }
        :settings_made_again(size) => {
          remove_file(settings_path)
          crowd_size = if set_up_north(size).exit_code == 0 { size } else { none }
        }
      }
    }

    _ = run_command("release box")

    // With settings that keep every promise, releases work again, and nothing has been lost.
    edit_settings(4)
    expect run_command("release box").exit_code == 0
    expect released().size + files_in("box/holding/waiting").size == dropped
    for _, crowd in released_crowds() {
      expect crowd.all(text => text.to_int() is some(promised) and crowd.size >= promised)
    }
  })
}
