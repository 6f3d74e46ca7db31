// What a kiosk knows about a comment, and the labels that staff may see in its place.
import time { Date, YearMonth }

// The name of an office or a district. It's printed on a line of its own, so it can't break one.
pub type Name = Text where is_name(it), "has to be one line of text, with no space at either end"

// A language's code or name, such as en, pt-br or somali. It has only one spelling, since a
// difference in case would split a crowd.
pub type Language = Text where is_language(it)

fn is_name(text: Str) -> Bool {
  not text.is_empty()
    and text == text.trim()
    and not text.char_list().any(char => char.is_unsafe_to_print())
}

fn is_language(text: Str) -> Bool {
  not text.is_empty() and text.bytes.all(byte => byte is 'a'..='z' | '0'..='9' | '-')
}

// Where, in what language and when a comment was written.
pub data Origin { office: Name, district: Name, language: Language, day: Date }

pub type Place = office(Name) | district(Name)
pub type Period = day(Date) | month(YearMonth)

// What staff are told about a comment. The language is none if it's withheld.
pub data Labels { place: Place, language: Language?, period: Period }

// The ways to blur an origin, in the order that a release tries them.
pub table Blur        | hides_day: Bool | hides_office: Bool | hides_language: Bool {
  nothing             | false           | false              | false
  day                 | true            | false              | false
  office              | false           | true               | false
  language            | false           | false              | true
  day_and_office      | true            | true               | false
  day_and_language    | true            | false              | true
  office_and_language | false           | true               | true
  everything          | true            | true               | true
}

// A blur never comes before one that hides only a part of what it hides.
claim every sharp: Blur, broad: Blur {
  if (broad.hides_day or not sharp.hides_day)
      and (broad.hides_office or not sharp.hides_office)
      and (broad.hides_language or not sharp.hides_language) {
    Int(sharp) <= Int(broad)
  }
}

// No way of hiding the three labels is left out, so a crowd can't be missed for want of a row.
claim every day: Bool, office: Bool, language: Bool {
  any blur: Blur {
    blur.hides_day == day and blur.hides_office == office and blur.hides_language == language
  }
}

pub spec fn Labels.are_true_of(self, origin: Origin) -> Bool {
  is_right_place = match @place {
    :office(name) => name == origin.office
    :district(name) => name == origin.district
  }

  is_right_period = match @period {
    :day(day) => day == origin.day
    :month(month) => month.year == origin.day.year and month.month == origin.day.month
  }

  is_right_place and is_right_period and (@language is none or @language == origin.language)
}

pub fn Origin.labels(self, blur: Blur) -> Labels {
  claim result.are_true_of(self)
  claim (result.place is :district(_)) == blur.hides_office
  claim (result.language is none) == blur.hides_language
  claim (result.period is :month(_)) == blur.hides_day

  Labels {
    place: if blur.hides_office { :district(@district) } else { :office(@office) },
    language: if blur.hides_language { none } else { @language },
    period: if blur.hides_day { :month(@day.year_month()) } else { :day(@day) },
  }
}

// The three lines at the top of a released comment.
pub fn Labels.heading(self) -> Text {
  place = match @place {
    :office(name) => "Office: {name}"
    :district(name) => "District: {name}"
  }

  language = if @language is some(shown) { "Language: {shown}" } else { "Language: (withheld)" }
  period = match @period {
    :day(day) => "Day: {day}"
    :month(month) => "Month: {month}"
  }

  "{place}\n{language}\n{period}\n"
}
