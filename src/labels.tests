fn sample() -> Origin {
  day = Date { year: 2027, month: 1, day: 9 }
  Origin { office: "Elm Street", district: "North", language: "so", day }
}

test "a heading shows each label, sharp or blurred" {
  expect sample().labels(:office_language_day).heading()
    == "Office: Elm Street\nLanguage: so\nDay: 2027-01-09\n"
  expect sample().labels(:district_month).heading()
    == "District: North\nLanguage: (withheld)\nMonth: 2027-01\n"
  expect sample().labels(:office_language_quarter).heading()
    == "Office: Elm Street\nLanguage: so\nQuarter: 2027-Q1\n"
  expect sample().labels(:year).heading() == "Place: (withheld)\nLanguage: (withheld)\nYear: 2027\n"
}

test "a year has four digits, as it does in a day" {
  origin = Origin { ..sample(), day: Date { year: 27, month: 12, day: 31 } }
  expect origin.labels(:office_quarter).heading().ends_with("Quarter: 0027-Q4\n")
  expect origin.labels(:year).heading().ends_with("Year: 0027\n")
}

test "each blur gives a different heading, even if an office is named after its district" {
  origin = Origin { ..sample(), office: "North" }
  expect Set.of(Blur.all.map(blur => origin.labels(blur).heading())).size == 18
}

test "the same month of another year is another month" {
  next_year = Origin { ..sample(), day: Date { year: 2028, month: 1, day: 9 } }
  expect next_year.labels(:district_month) != sample().labels(:district_month)
}

test "a name can't add a line to a heading, or pass for another" {
  expect is_name("Côte-Sud 2")
  expect not is_name(each("", " ", "Elm ", "Elm\nDay: 2027-01-09", "Elm\u{1b}[0m"))
}

test "no name may begin or end with a character that would make an empty comment" {
  for code in 0..=0x10ffff {
    char = Char.of(u32(code)) else continue
    if char.is_unsafe_to_print() { continue }  // No Name has one.
    is_empty = "{char}".is_blank() or code is 0xad | 0xfeff
    for name in ["{char}1", "1{char}"] {
      expect is_plain(name) == (not is_empty and name == unicode.nfc(name))
    }
  }
}

test "a language has one spelling, and can't pass for a withheld one" {
  expect is_language(each("en", "pt-br", "es-419"))
  expect not is_language(each("", "EN", "en ", "(withheld)"))
}
