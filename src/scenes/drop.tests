// What a drop saves, and what becomes of a comment's text.
import server/scenarios { CommandResult, power_loss, run_command }
import ./helpers {
  drop_comment, files_in, refusal, released, set_clock, sharp, with_box, with_box_in_zone,
  write_older_comment,
}

with scenarios

test "a dropped comment is kept with its district and promise, through a power loss" {
  with_box(() => {
    drop_comment("Muito lento\r\n", office: "Pier", language: "pt-BR")
    power_loss()
    origin = `{"office":"Pier","district":"South","language":"pt-br","day":"2027-01-09"}`
    expect files_in("box/holding/waiting").values()
      == [`{"origin":` + origin + `,"text":"Muito lento","promised":2}`]
  })
}

test "a drop with no date is labeled with the kiosk's day, on either side of midnight" {
  (zone_rule, offset) = each(("UTC", "Z"), ("EAST-5:45", "+05:45"), ("WEST8", "-08:00"))
  (day, time_of_day) = each(
    ("2027-01-31", "23:30:00"),
    ("2027-01-31", "23:59:59"),
    ("2027-02-01", "00:00:00"),
    ("2027-02-01", "00:30:00"),
  )
  with_box_in_zone(zone_rule, () => {
    set_clock("{day}T{time_of_day}{offset}")
    for _ in 0..2 {
      expect run_command("drop box --office Elm --language en", input: "a") == CommandResult {}
    }

    expect run_command("release box").exit_code == 0
    labeled = "Office: Elm\nLanguage: en\nDay: {day}\n\na\n"
    expect released() == [labeled, labeled]
  })
}

test "a drop that's refused keeps nothing" {
  with_box(() => {
    command = "drop box --office Elm --language en"
    expect run_command(command, input: " \n") == refusal("the comment is empty")
    expect run_command(command, input: "\u{200b}\n") == refusal("the comment is empty")
    expect run_command(command, input: [0xff]) == refusal("the comment isn't UTF-8")
    expect run_command("drop box --office Ash --language en", input: "hi")
      == refusal("this box has no office Ash")
    expect run_command("drop other --office Elm --language en", input: "hi")
      == refusal(`"other" isn't a box: run setup first`)
    expect run_command("drop box --office Elm --language e_n", input: "hi").exit_code == 2
    expect run_command("{command} --date 2027-02-30", input: "hi").exit_code == 2
    expect files_in("box/holding/waiting").is_empty()
  })
}

test "a kiosk's byte-order marks and line endings don't reach staff" {
  with_box(() => {
    drop_comment("one\ntwo")
    drop_comment(each(" \u{feff}one\ntwo", "\u{feff}one\r\n\u{feff}two", "one\u{2028}two"))
    expect run_command("release box").exit_code == 0
    expect released() == [sharp("one\ntwo"), sharp("one\ntwo")]
  })
}

test "control codes and a kiosk's way of spelling accents don't reach staff" {
  with_box(() => {
    (sent, words) = each(
      ("hi\u{1b}[2J", "hi[2J"),
      ("e\u{0}\u{301}", "\u{e9}"),
      ("Cafe\u{301} closed.\u{1b}[2J\u{0}\n", "Caf\u{e9} closed.[2J"),
      ("one\r\u{0}\ntwo", "one\ntwo"),
      ("one\u{b}two\u{c}three\tfour", "one\ntwo\nthree\tfour"),
    )
    for text in [sent, words] { drop_comment(text) }
    expect run_command("release box").exit_code == 0
    expect released() == [sharp(words), sharp(words)]
  })
}

test "a comment of nothing but control codes doesn't fill a place in a crowd" {
  with_box(() => {
    input = each("\u{0}", "\u{0}\u{7}\u{1b}\u{9b}\n")
    expect run_command("drop box --office Elm --language en", input: input)
      == refusal("the comment is empty")
    expect files_in("box/holding/waiting").is_empty()
  })
}

test "direction marks and soft hyphens are refused alone, and kept among words" {
  with_box(() => {
    marks = each("\u{ad}", "\u{200f}", "\u{202b} \u{200b}\u{ad}\n\u{61c}\u{2066}\u{2069}\u{202c}")
    expect run_command("drop box --office Elm --language en", input: marks)
      == refusal("the comment is empty")
    expect files_in("box/holding/waiting").is_empty()
    for text in ["{marks}a", "b{marks}"] { drop_comment(text) }
    expect run_command("release box").exit_code == 0
    expect released() == [sharp("b{marks}"), sharp("{marks}a")]
  })
}

test "words that their writer erased aren't saved, or quoted" {
  with_box(() => {
    input = "I am Ana{"\u{8}".repeat(8)}Too cold\n"
    result = run_command("drop box --office Oak --language en", input: input)
    expect result.exit_code == 1 and result.stdout == "" and result.stderr.contains("erase")
    expect not result.stderr.contains("Ana") and not result.stderr.contains("cold")
    expect files_in("box/holding/waiting").is_empty()
  })
}

test "an erase key is named as the fault, wherever it is and whatever else is wrong" {
  with_box(() => {
    key: u8 = each(0x08, 0x7f, 0x15, 0x17)
    broken: List<u8> = [0xc3]  // This is half of a letter.
    input = concat([each(copy "".bytes, copy "Ana".bytes, broken), [key], each("", "\ncold")])
    expect run_command("drop box --office Oak --language en", input: input)
      == refusal("the comment has an erase key in it: the kiosk has to do its own editing")
    expect files_in("box/holding/waiting").is_empty()
  })
}

test "a comment that's already waiting is delivered as it was saved" {
  with_box(() => {
    write_older_comment(`e\u0301\u001b[2J`)
    drop_comment("newer")
    expect run_command("release box").exit_code == 0
    expect released() == [sharp("e\u{301}\u{1b}[2J"), sharp("newer")]
  })
}
