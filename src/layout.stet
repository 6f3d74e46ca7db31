// Decides which of a batch's crowds lie in a district's folder. Staff see a folder as they do a
// label, so it's chosen by the crowd's heading and the settings alone.
import ./crowds { Member }
import ./labels { Labels, Name, Place }

const max_name_bytes = 255

// `folders` gives the folder of each crowd that has one. The rest lie at the top of the batch.
pub data Layout { folders: Map<Labels, Name> }

pub fn Layout.folder_of(self, shown: Labels) -> Name? { @folders.get(shown) }

// The name of each folder, once.
pub fn Layout.names(self) -> List<Name> { Set.of(@folders.values()).keys().sorted() }

// Whether `name` is the folder for this heading, if `districts` gives each office's district.
spec fn belongs_in(shown: Labels, districts: Map<Name, Name>, name: Name) -> Bool {
  is_its_district = shown.place == :district(name)
    or (shown.place is :office(office) and districts.get(office) == name)

  is_its_district and name.size <= 255 and not name.has('/') and not name.starts_with(".")
}

// Each crowd that may have a folder has it, and there are no others.
pub spec fn Layout.is_for(self, members: [Member], districts: Map<Name, Name>) -> Bool {
  every shown: Labels, name: Name {
    (@folder_of(shown) == name)
      == (belongs_in(shown, districts, name) and any member in members { member.labels() == shown })
  }
}

pub fn Layout.flat() -> Layout { Layout { folders: Map() } }

pub fn Layout.of(members: [Member], districts: Map<Name, Name>) -> Layout {
  claim result.is_for(members, districts)

  var folders = Map<Labels, Name>()
  for member in members {
    shown = member.labels()
    if district_of(shown.place, districts) is some(name) and is_folder_name(name) {
      folders[shown] = name
    }
  }

  Layout { folders }
}

// It isn't told the district that a comment was dropped in, which would date it if its office
// moved.
fn district_of(place: Place, districts: Map<Name, Name>) -> Name? {
  match place {
    :office(office) => districts.get(office)
    :district(district) => district
    :withheld => none
  }
}

fn is_folder_name(name: Name) -> Bool {
  name.size <= max_name_bytes and not name.has('/') and not name.starts_with(".")
}

// Staff can't tell two crowds with the same heading apart by where they lie, whoever is in them.
pub proof fn folders_tell_nothing_new(
  one: [Member],
  other: [Member],
  districts: Map<Name, Name>,
  shown: Labels,
) {
  require any member in one { member.labels() == shown }
  require any member in other { member.labels() == shown }
  claim Layout.of(one, districts).folder_of(shown) == Layout.of(other, districts).folder_of(shown)
}
