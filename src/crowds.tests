import time { Date }

// Makes a comment from a line such as "Elm North en 2027-01-09".
fn comment_from(id: Int, line: Str) -> Comment {
  [office, district, language, date] = line.words().list() else panic("expected four words")
  day = Date.parse(date) else panic("expected a date")
  origin = Origin { office, district, language, day }
  Comment { id: "{id}", origin, text: "text {id}", promised: none }
}

// Returns what becomes of each comment: its heading on one line, or "waits".
fn outcomes(crowd_size: CrowdSize, lines: [Text]) -> List<Text> {
  comments = List.filled_by(lines.size, id => comment_from(id, lines[id]))
  planned = plan(comments, crowd_size)
  expect planned.leaving.size + planned.staying.size == comments.size
  comments.map(comment => {
    if planned.staying.has(comment) { return "waits" }
    member = planned.leaving.first_where(each => each.comment == comment) else panic("it's lost")
    member.labels().heading().lines().join(", ")
  })
}

const usual = "Elm North en 2027-01-09"
const sharp = "Office: Elm, Language: en, Day: 2027-01-09"

test "a group leaves unblurred once it's large enough, and not before" {
  expect outcomes(3, []).is_empty()
  expect outcomes(3, [usual, usual]) == ["waits", "waits"]
  expect outcomes(3, [usual, usual, usual]) == [sharp, sharp, sharp]
}

test "only the labels that differ are blurred" {
  (other, heading) = each(
    ("Elm North en 2027-01-31", "Office: Elm, Language: en, Month: 2027-01"),
    ("Oak North en 2027-01-09", "District: North, Language: en, Day: 2027-01-09"),
    ("Elm North so 2027-01-09", "Office: Elm, Language: (withheld), Day: 2027-01-09"),
    ("Oak North so 2027-01-01", "District: North, Language: (withheld), Month: 2027-01"),
  )
  expect outcomes(2, [usual, other]) == [heading, heading]
}

test "a lone comment in a rare language doesn't leave with a crowd that isn't its own" {
  expect outcomes(2, [usual, "Elm North so 2027-01-09", usual]) == [sharp, "waits", sharp]
}

test "a crowd never spans districts or months, however old its comments are" {
  other = each(
    "Pier South en 2027-01-09",
    "Elm North en 2027-02-01",
    "Elm North en 0000-01-09",
    "Elm North en 9999-01-09",
  )
  expect outcomes(2, [usual, other]) == ["waits", "waits"]
}

test "a comment that could join two crowds gives up its day first" {
  by_month = "Office: Elm, Language: en, Month: 2027-01"
  expect outcomes(2, ["Oak North en 2027-01-09", usual, "Elm North en 2027-01-10"])
    == ["waits", by_month, by_month]
}

// Each label has few values, so that generated comments often share some.
table Office | name_and_district: (Str, Str) {
  elm        | ("Elm", "North")
  oak        | ("Oak", "North")
  north      | ("North", "South")
}

type Tongue = en | so

table Day   | text: Str {
  ninth     | "2027-01-09"
  tenth     | "2027-01-10"
  next_year | "2028-01-09"
}

data Visit { office: Office, tongue: Tongue, day: Day }
type SmallCrowd = Int where 2 <= it <= 4

// The model's heading, where `hidden` has d for the day, o for the office and l for the language.
fn model_heading(visit: Visit, hidden: Str) -> Text {
  (office, district) = visit.office.name_and_district
  place = if hidden.has('o') { "District: {district}" } else { "Office: {office}" }
  language = if hidden.has('l') { "(withheld)" } else { visit.tongue.name }
  period = if hidden.has('d') { "Month: {visit.day.text[..7]}" } else { "Day: {visit.day.text}" }
  "{place}, Language: {language}, {period}"
}

test "matches a slow model" (visits: List<Visit>, crowd_size: SmallCrowd) {
  var expected: List<Text> = visits.map(_ => "waits")
  for hidden in ["", "d", "o", "l", "do", "dl", "ol", "dol"] {
    before = copy expected
    for index, visit in visits {
      heading = model_heading(visit, hidden)
      var company = 0
      for other_index, other in visits {
        if before[other_index] == "waits" and model_heading(other, hidden) == heading {
          company += 1
        }
      }

      if before[index] == "waits" and company >= crowd_size { expected[index] = heading }
    }
  }

  lines = visits.map(visit => {
    (office, district) = visit.office.name_and_district
    "{office} {district} {visit.tongue.name} {visit.day.text}"
  })

  expect outcomes(crowd_size, lines) == expected
}
