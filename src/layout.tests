import time { Date }
import ./crowds { Comment }
import ./labels { Blur, Origin }

fn member(office: Name, district: Name, blur: Blur = :office_language_day) -> Member {
  day = Date { year: 2027, month: 1, day: 9 }
  origin = Origin { office, district, language: "en", day }
  Member { comment: Comment { id: "id", origin, text: "text", promised: none }, blur }
}

// Returns each member's folder, or "" if it lies at the top of the batch.
fn places(members: [Member], by_district: Bool = true) -> List<Text> {
  layout = Layout.of(members, by_district)
  members.map(each => "{layout.folder_of(each.labels()) else ""}")
}

test "a crowd is in its district's folder, if it shows an office or a district" {
  blur = each(Blur.all)
  members = [member("Elm", "North", blur), member("Elm", "North", blur)]
  folder = if blur is :language_year | :year { "" } else { "North" }
  expect places(members) == [folder, folder]
  expect places(members, by_district: false) == ["", ""]
}

test "an office that's named after another district goes by its own" {
  expect places([member("North", "South"), member("Elm", "North", :district_language_day)])
    == ["South", "North"]
}

test "a crowd from both sides of an office's move stays whole, at the top" {
  districts = List.filled_by(4, _ => each("North", "South", "Hill/Dale"))
  members = districts.map(district => member("Oak", district)) + [member("Elm", "North")]
  is_one_district = districts.all(district => district == districts[0])
  folder = if is_one_district and districts[0] != "Hill/Dale" { districts[0] } else { "" }
  expect places(members) == [folder, folder, folder, folder, "North"]
}

test "a name with a slash, a dot at the start or more than 255 bytes gets no folder" {
  name = each("Hill/Dale", "/", "North/", ".", "..", ".west", "x".repeat(256), "é".repeat(128))
  expect places([member("Elm", name)]) == [""]
}

test "any other name is its folder's" {
  name = each("north", "East Bay", "Île", "St. Ann.", "-x", "a\\b", "x".repeat(255))
  expect places([member("Elm", name)]) == [name]
}

expect places([]).is_empty()
