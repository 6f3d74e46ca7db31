// Making a box, adding offices, and the names that they may have.
import server/scenarios {
  CommandResult, check_all_or_nothing, check_concurrent, read_file, run_command, write_file,
}
import ./helpers {
  by_district, drop_comment, files_in, mode_of, on_new_machine, places, refusal, released,
  settings_path, setup, with_box,
}

with scenarios

// A part of a name, as it may be pasted, and what it adds at an end of the name or inside it.
table NamePart | pasted: Str        | at_end: Str | inside: Str {
  letter       | "N"                | "N"         | "N"
  accent       | "\u{e9}"           | "\u{e9}"    | "\u{e9}"
  split        | "e\u{301}"         | "\u{e9}"    | "\u{e9}"
  syllable     | "\u{1112}\u{1161}" | "\u{d558}"  | "\u{d558}"
  angstrom     | "\u{212b}"         | "\u{c5}"    | "\u{c5}"
  ligature     | "\u{fb01}"         | "\u{fb01}"  | "\u{fb01}"
  space        | " "                | ""          | " "
  wide_space   | "\u{3000}"         | ""          | "\u{3000}"
  no_width     | "\u{200b}"         | ""          | "\u{200b}"
  joiner       | "\u{200c}"         | ""          | "\u{200c}"
  word_joiner  | "\u{2060}"         | ""          | "\u{2060}"
  soft_hyphen  | "\u{ad}"           | ""          | "\u{ad}"
  mark         | "\u{feff}"         | ""          | ""
}

test "a second setup adds and moves offices, but can't change the crowd size" {
  with_box(() => {
    expect run_command("setup box --crowd 3 --office Ash=South")
      == refusal("this box's crowd size is 2, and can't be changed")
    expect run_command("setup box --crowd 2 --office Oak=West --office Bay=West").exit_code == 0
    expect read_file(settings_path)
      == `{"crowd_size":2,"districts":{"Elm":"North","Oak":"West","Pier":"South","Bay":"West"}}`
  })
}

test "the box may be the working folder" {
  on_new_machine(() => {
    expect run_command("setup . --crowd 2 --office Elm=North") == CommandResult {}
    expect run_command("drop . --office Elm --language en", input: "a") == CommandResult {}
    expect run_command("release .") == CommandResult { stdout: "1 comment waiting\n" }
  })
}

test "setup refuses bad options, and makes nothing" {
  on_new_machine(() => {
    (options, message) = each(
      ("--crowd 1 --office Elm=North", "at least 2"),
      ("--crowd 2", "--office"),
      ("--crowd 2 --office Elm=", "one line of text"),
      ("--crowd 2 --office Elm=North --office Oak=North\u{a0}", "no space at either end"),
      ("--crowd 2 --office \u{3000}Elm=North", "no space at either end"),
      ("--crowd 2 --office Elm=North --office Elm=South", "Elm is in two districts"),
    )
    result = run_command("setup box {options}")
    expect result.exit_code == 2 and result.stderr.contains(message)
    expect read_file(settings_path) is none
  })
}

test "setup fails if a file is where staff's folder should be" {
  on_new_machine(() => {
    write_file("box/released", "")
    expect run_command(setup).exit_code == 1 and read_file(settings_path) is none
  })
}

test "setup doesn't replace damaged settings" {
  with_box(() => {
    write_file(settings_path, `{"crowd_size":1,"districts":{}}`)
    result = run_command(setup)
    expect result.exit_code == 1 and result.stderr.contains("is damaged")
    expect read_file(settings_path) == `{"crowd_size":1,"districts":{}}`
  })
}

test "whatever fails, setup is all or nothing" { on_new_machine(() => check_all_or_nothing(setup)) }

test "two setups at once agree on one crowd size" {
  on_new_machine(() => check_concurrent(setup, "setup box --crowd {each(2, 3)} --office Bay=West"))
}

test "setup makes no second district that looks like the first" {
  with_box(() => {
    before = files_in("box")
    (first, second) = each(("North", "North\u{200b}"), ("R\u{e9}gion", "Re\u{301}gion"))
    result = run_command("setup box --crowd 2 --office Elm={first} --office Oak={second}")
    expect result.exit_code == 2 and result.stderr.contains("--office")
    expect files_in("box") == before
  })
}

test "setup accepts a name's plain spelling, and no other" (
  first: NamePart,
  middle: NamePart,
  last: NamePart,
) {
  pasted = "{first.pasted}a{middle.pasted}b{last.pasted}"
  plain = "{first.at_end}a{middle.inside}b{last.at_end}"
  (before, after) = each(("", "=North"), ("Elm=", ""))
  on_new_machine(() => {
    command = "setup box --crowd 2 --office '{before}{plain}{after}'"
    result = run_command("{command} --office '{before}{pasted}{after}'")
    if pasted != plain {
      expect result.exit_code == 2 and result.stderr.contains("--office") and mode_of("box") is none
    }

    expect (result == CommandResult {}) == (pasted == plain)
    expect run_command(command) == CommandResult {}
  })
}

test "a box that already has a name that setup now refuses keeps working" {
  with_box(() => {
    name = each("North\u{200b}", "\u{ad}North", "No\u{feff}rth", "Re\u{301}gion")
    write_file(settings_path, "\{\"crowd_size\":2,\"districts\":\{\"{name}\":\"{name}\"}}")
    drop_comment("a", office: name)
    expect run_command(setup) == CommandResult {}
    drop_comment("b", office: name)
    expect run_command(by_district).exit_code == 0 and places() == ["{name}/a", "{name}/b"]
    expect released().all(file => file.starts_with("Office: {name}\n"))
  })
}
