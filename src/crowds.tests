// Makes a comment from a line such as "Elm North en 2027-01-09".
fn comment_from(id: Int, line: Str) -> Comment {
  [office, district, language, date] = line.words().list() else panic("expected four words")
  day = Date.parse(date) else panic("expected a date")
  origin = Origin { office, district, language, day }
  Comment { id: "{id}", origin, text: "text {id}", promised: none }
}

// Returns what becomes of each comment: its heading on one line, or "waits".
fn outcomes(crowd_size: CrowdSize, lines: [Text], through: Date? = none) -> List<Text> {
  comments = List.filled_by(lines.size, id => comment_from(id, lines[id]))
  planned = plan(comments, crowd_size, through)
  expect planned.leaving.size + planned.staying.size == comments.size
  comments.map(comment => {
    if planned.staying.has(comment) { return "waits" }
    member = planned.leaving.first_where(each => each.comment == comment) else panic("it's lost")
    member.labels().heading().lines().join(", ")
  })
}

const usual = "Elm North en 2027-01-09"
const sharp = "Office: Elm, Language: en, Day: 2027-01-09"

test "a group leaves unblurred once it's large enough, and not before" {
  expect outcomes(3, []).is_empty()
  expect outcomes(3, [usual, usual]) == ["waits", "waits"]
  expect outcomes(3, [usual, usual, usual]) == [sharp, sharp, sharp]
}

test "only the labels that differ are blurred" {
  (other, heading) = each(
    ("Elm North en 2027-01-31", "Office: Elm, Language: en, Month: 2027-01"),
    ("Oak North en 2027-01-09", "District: North, Language: en, Day: 2027-01-09"),
    ("Elm North so 2027-01-09", "Office: Elm, Language: (withheld), Day: 2027-01-09"),
    ("Oak North so 2027-01-01", "District: North, Language: (withheld), Month: 2027-01"),
  )
  expect outcomes(2, [usual, other]) == [heading, heading]
}

test "a lone comment in a rare language doesn't leave with a crowd that isn't its own" {
  expect outcomes(2, [usual, "Elm North so 2027-01-09", usual]) == [sharp, "waits", sharp]
}

test "without widening, a crowd never spans districts or months, however old its comments are" {
  other = each(
    "Pier South en 2027-01-09",
    "Elm North en 2027-02-01",
    "Elm North en 0000-01-09",
    "Elm North en 9999-01-09",
  )
  expect outcomes(2, [usual, other]) == ["waits", "waits"]
}

test "a comment that could join two crowds gives up its day first" {
  by_month = "Office: Elm, Language: en, Month: 2027-01"
  expect outcomes(2, ["Oak North en 2027-01-09", usual, "Elm North en 2027-01-10"])
    == ["waits", by_month, by_month]
}

test "only the labels that differ are widened" {
  (other, heading) = each(
    ("Elm North en 2027-01-31", "Office: Elm, Language: en, Month: 2027-01"),
    ("Elm North en 2027-03-31", "Office: Elm, Language: en, Quarter: 2027-Q1"),
    ("Oak North en 2027-03-31", "District: North, Language: en, Quarter: 2027-Q1"),
    ("Elm North so 2027-03-31", "Office: Elm, Language: (withheld), Quarter: 2027-Q1"),
    ("Oak North so 2027-03-31", "District: North, Language: (withheld), Quarter: 2027-Q1"),
    ("Elm North en 2027-04-01", "Office: Elm, Language: en, Year: 2027"),
    ("Oak North en 2027-04-01", "District: North, Language: en, Year: 2027"),
    ("Elm North so 2027-04-01", "Office: Elm, Language: (withheld), Year: 2027"),
    ("Oak North so 2027-12-31", "District: North, Language: (withheld), Year: 2027"),
    ("Pier South en 2027-01-09", "Place: (withheld), Language: en, Year: 2027"),
    ("Pier South so 2027-01-09", "Place: (withheld), Language: (withheld), Year: 2027"),
    ("Elm North en 2026-12-31", "waits"),
    ("Elm North en 2028-01-01", "waits"),
  )
  expect outcomes(2, [usual, other], Date.parse("9999-12-31")) == [heading, heading]
}

test "a quarter or a year closes on its last day, and not before" {
  (first, day_before, last, period) = each(
    ("2027-01-01", "2027-03-30", "2027-03-31", "Quarter: 2027-Q1"),
    ("2027-04-01", "2027-06-29", "2027-06-30", "Quarter: 2027-Q2"),
    ("2027-07-01", "2027-09-29", "2027-09-30", "Quarter: 2027-Q3"),
    ("2027-10-01", "2027-12-30", "2027-12-31", "Quarter: 2027-Q4"),
    ("2027-01-01", "2027-12-30", "2027-12-31", "Year: 2027"),
  )
  lines = ["Elm North en {first}", "Elm North en {day_before}"]
  heading = "Office: Elm, Language: en, {period}"
  expect outcomes(2, lines, Date.parse(day_before)) == ["waits", "waits"]
  expect outcomes(2, lines, Date.parse(last)) == [heading, heading]
}

test "days and months need not be closed for a release that widens" {
  expect outcomes(2, [usual, usual], Date.parse("2020-01-01")) == [sharp, sharp]
}

// Each label has few values, so that generated comments often share some.
table Office | name_and_district: (Str, Str) {
  elm        | ("Elm", "North")
  oak        | ("Oak", "North")
  north      | ("North", "South")
}

type Tongue = en | so

table Day   | text: Str {
  ninth     | "2027-01-09"
  tenth     | "2027-01-10"
  march     | "2027-03-31"
  april     | "2027-04-01"
  december  | "2027-12-31"
  next_year | "2028-01-09"
}

data Visit { office: Office, tongue: Tongue, day: Day }
type SmallCrowd = Int where 2 <= it <= 4

// The model's steps. Each has d to show the month, q the quarter or y the year, o to hide the
// office or p the whole place, and l to hide the language.
const model_steps = "- d o do l dl ol dol q qo ql qol y yo yl yol yp ypl"

// The name and the last day of the visit's quarter.
fn model_quarter(visit: Visit) -> (Text, Text) {
  year = visit.day.text[..4]
  match visit.day.text[5..7] {
    "01" | "02" | "03" => ("{year}-Q1", "{year}-03-31")
    "04" | "05" | "06" => ("{year}-Q2", "{year}-06-30")
    "07" | "08" | "09" => ("{year}-Q3", "{year}-09-30")
    else => ("{year}-Q4", "{year}-12-31")
  }
}

// It's "waits" if the step needs a period that isn't closed.
fn model_heading(visit: Visit, hidden: Str, through: Str) -> Text {
  (office, district) = visit.office.name_and_district
  var place = if hidden.has('o') { "District: {district}" } else { "Office: {office}" }
  if hidden.has('p') { place = "Place: (withheld)" }
  language = if hidden.has('l') { "(withheld)" } else { visit.tongue.name }
  day = visit.day.text
  var period = if hidden.has('d') { "Month: {day[..7]}" } else { "Day: {day}" }
  if hidden.has('q') {
    (quarter, last_day) = model_quarter(visit)
    if last_day > through { return "waits" }
    period = "Quarter: {quarter}"
  } else if hidden.has('y') {
    if "{day[..4]}-12-31" > through { return "waits" }
    period = "Year: {day[..4]}"
  }

  "{place}, Language: {language}, {period}"
}

test "matches a slow model" (visits: List<Visit>, crowd_size: SmallCrowd) {
  // The empty one stands for a release that doesn't widen.
  through = each("", "2027-03-30", "2027-03-31", "2027-12-30", "2027-12-31", "2028-12-31")
  var expected: List<Text> = visits.map(_ => "waits")
  for hidden in model_steps.words() {
    headings = visits.map(visit => model_heading(visit, hidden, through))
    before = copy expected
    for index, heading in headings {
      var company = 0
      for other_index, other in headings {
        if before[other_index] == "waits" and other == heading { company += 1 }
      }

      if before[index] == "waits" and company >= crowd_size { expected[index] = heading }
    }
  }

  lines = visits.map(visit => {
    (office, district) = visit.office.name_and_district
    "{office} {district} {visit.tongue.name} {visit.day.text}"
  })

  expect outcomes(crowd_size, lines, Date.parse(through)) == expected
}
