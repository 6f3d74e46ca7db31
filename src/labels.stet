// What a kiosk knows about a comment, and the labels that staff may see in its place.
import time { Date, Year, YearMonth }
import unicode
import ./tidying { is_blank }

// The name of an office or a district. It's printed on a line of its own, so it can't break one.
pub type Name = Text where is_name(it), "has to be one line of text, with no space at either end"

// What setup accepts, since two spellings of a name would split its crowds. Name itself allows
// more, so that every name that's been saved can still be read.
pub type NewName = Name
  where is_plain(it),
    "needs names in NFC form, with no byte-order mark, and no space at either end, even hidden"

// A language's code or name, such as en, pt-br or somali. It has only one spelling, since a
// difference in case would split a crowd.
pub type Language = Text where is_language(it)

fn is_name(text: Str) -> Bool {
  not text.is_empty()
    and text == text.trim()
    and not text.char_list().any(char => char.is_unsafe_to_print())
}

fn is_plain(name: Str) -> Bool {
  name == unicode.trim_where(name, is_blank)
    and not name.contains("\u{feff}")
    and name == unicode.nfc(name)
}

fn is_language(text: Str) -> Bool {
  not text.is_empty() and text.bytes.all(byte => byte is 'a'..='z' | '0'..='9' | '-')
}

// Where, in what language and when a comment was written.
pub data Origin { office: Name, district: Name, language: Language, day: Date }

pub type Place = office(Name) | district(Name) | withheld
pub type Period = day(Date) | month(YearMonth) | quarter(Year, Quarter) | year(Year)
pub type Quarter = Int where 1 <= it <= 4

spec fn Period.includes(self, date: Date) -> Bool {
  match self {
    :day(day) => day == date
    :month(month) => month.year == date.year and month.month == date.month
    :quarter(year, quarter) => year == date.year and 3 * quarter - 2 <= date.month <= 3 * quarter
    :year(year) => year == date.year
  }
}

// A quarter or a year is only shown if none of its days comes after `through`, which is none in a
// release that doesn't widen.
pub spec fn Period.may_be_shown(self, through: Date?) -> Bool {
  self is :day(_) | :month(_)
    or (through is some(last_closed) and every date: Date {
      if @includes(date) { date <= last_closed }
    })
}

// Whether this is a quarter or a year that isn't closed.
pub fn Period.is_too_wide(self, through: Date?) -> Bool {
  claim result == not @may_be_shown(through)

  last_month = match self {
    :day(_) | :month(_) => return false
    :quarter(year, quarter) => YearMonth { year, month: 3 * quarter }
    :year(year) => YearMonth { year, month: 12 }
  }

  last_closed = through else return true
  last_month.last_day() > last_closed
}

// What staff are told about a comment. The language is none if it's withheld.
pub data Labels { place: Place, language: Language?, period: Period }

// How much of the place and of the date a blur shows, from the sharpest.
pub type Area = office | district | withheld
pub type Span = day | month | quarter | year

// The ways to blur an origin, in the order that a release tries them. Each is named for what it
// shows.
pub table Blur              | area: Area | hides_language: Bool | span: Span {
  office_language_day       | :office    | false                | :day
  office_language_month     | :office    | false                | :month
  district_language_day     | :district  | false                | :day
  district_language_month   | :district  | false                | :month
  office_day                | :office    | true                 | :day
  office_month              | :office    | true                 | :month
  district_day              | :district  | true                 | :day
  district_month            | :district  | true                 | :month
  office_language_quarter   | :office    | false                | :quarter
  district_language_quarter | :district  | false                | :quarter
  office_quarter            | :office    | true                 | :quarter
  district_quarter          | :district  | true                 | :quarter
  office_language_year      | :office    | false                | :year
  district_language_year    | :district  | false                | :year
  office_year               | :office    | true                 | :year
  district_year             | :district  | true                 | :year
  language_year             | :withheld  | false                | :year
  year                      | :withheld  | true                 | :year
}

pub fn Blur.is_wide(self) -> Bool { @span is :quarter | :year }

// A blur never comes before one that hides only a part of what it hides.
claim every sharp: Blur, broad: Blur {
  if Int(sharp.span) <= Int(broad.span)
      and Int(sharp.area) <= Int(broad.area)
      and (broad.hides_language or not sharp.hides_language) {
    Int(sharp) <= Int(broad)
  }
}

// Every blur with a day or a month comes before any with a quarter, and those before any with a
// year.
claim every sharp: Blur, broad: Blur {
  if broad.is_wide() and Int(sharp.span) < Int(broad.span) { Int(sharp) < Int(broad) }
}

// No way of hiding the three labels is left out, so a crowd can't be missed for want of a row. But
// the place is only withheld beside a year.
claim every area: Area, language: Bool, span: Span {
  (area != :withheld or span == :year) == any blur: Blur {
    blur.area == area and blur.hides_language == language and blur.span == span
  }
}

pub spec fn Labels.are_true_of(self, origin: Origin) -> Bool {
  is_right_place = match @place {
    :office(name) => name == origin.office
    :district(name) => name == origin.district
    :withheld => true
  }

  is_right_place
    and @period.includes(origin.day)
    and (@language is none or @language == origin.language)
}

pub fn Origin.labels(self, blur: Blur) -> Labels {
  claim result.are_true_of(self)
  claim (result.language is none) == blur.hides_language
  claim blur.area == match result.place {
    :office(_) => Area.office
    :district(_) => Area.district
    :withheld => Area.withheld
  }

  claim blur.span == match result.period {
    :day(_) => Span.day
    :month(_) => Span.month
    :quarter(_, _) => Span.quarter
    :year(_) => Span.year
  }

  place: Place = match blur.area {
    :office => :office(@office)
    :district => :district(@district)
    :withheld => :withheld
  }

  period: Period = match blur.span {
    :day => :day(@day)
    :month => :month(@day.year_month())
    :quarter => :quarter(@day.year, (@day.month + 2) / 3)
    :year => :year(@day.year)
  }

  Labels { place, language: if blur.hides_language { none } else { @language }, period }
}

// The three lines at the top of a released comment.
pub fn Labels.heading(self) -> Text {
  place = match @place {
    :office(name) => "Office: {name}"
    :district(name) => "District: {name}"
    :withheld => "Place: (withheld)"
  }

  language = if @language is some(shown) { "Language: {shown}" } else { "Language: (withheld)" }
  period = match @period {
    :day(day) => "Day: {day}"
    :month(month) => "Month: {month}"
    :quarter(year, quarter) => "Quarter: {year.zero_pad(4)}-Q{quarter}"
    :year(year) => "Year: {year.zero_pad(4)}"
  }

  "{place}\n{language}\n{period}\n"
}
