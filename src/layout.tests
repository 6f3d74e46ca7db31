import time { Date }
import ./crowds { Comment }
import ./labels { Blur, Origin }

fn member(office: Name, district: Name, blur: Blur = :office_language_day) -> Member {
  day = Date { year: 2027, month: 1, day: 9 }
  origin = Origin { office, district, language: "en", day }
  Member { comment: Comment { id: "id", origin, text: "text", promised: none }, blur }
}

// Returns each member's folder, or "" if it lies at the top of the batch.
fn places(members: [Member], offices: [(Name, Name)]) -> List<Text> {
  layout = Layout.of(members, Map.of_pairs(offices))
  members.map(each => "{layout.folder_of(each.labels()) else ""}")
}

test "a crowd is in its district's folder, if it shows an office or a district" {
  blur = each(Blur.all)
  members = [member("Elm", "North", blur), member("Elm", "North", blur)]
  folder = if blur is :language_year | :year { "" } else { "North" }
  expect places(members, [("Elm", "North")]) == [folder, folder]
  expect Layout.flat().folder_of(members[0].labels()) is none
}

test "an office that's named after another district goes by its own" {
  members = [member("North", "South"), member("Elm", "North", :district_language_day)]
  expect places(members, [("North", "South"), ("Elm", "North")]) == ["South", "North"]
}

test "an office's crowd goes whole to its present district, wherever it was dropped" {
  districts = List.filled_by(4, _ => each("North", "South", "Hill/Dale"))
  members = districts.map(district => member("Oak", district)) + [member("Elm", "North")]
  (present, folder) = each(("North", "North"), ("West", "West"), ("Hill/Dale", ""))
  expect places(members, [("Oak", present), ("Elm", "North")])
    == [folder, folder, folder, folder, "North"]
}

test "a district's crowd goes by its heading, and an office that the settings lack has no folder" {
  members = [member("Oak", "North", :district_language_day), member("Fen", "North")]
  expect places(members, [("Oak", "South"), ("North", "West")]) == ["North", ""]
}

test "a name with a slash, a dot at the start or more than 255 bytes gets no folder" {
  name = each("Hill/Dale", "/", "North/", ".", "..", ".west", "x".repeat(256), "é".repeat(128))
  expect places([member("Elm", name, each(Blur.office_day, :district_day))], [("Elm", name)])
    == [""]
}

test "any other name is its folder's" {
  name = each("north", "East Bay", "Île", "St. Ann.", "-x", "a\\b", "x".repeat(255))
  expect places([member("Elm", name, each(Blur.office_day, :district_day))], [("Elm", name)])
    == [name]
}

expect places([], [("Elm", "North")]).is_empty()
