// Decides which of a batch's crowds lie in a district's folder. Staff see a folder as they do a
// label, so it's chosen for a whole crowd, and never for one comment.
import ./crowds { Member }
import ./labels { Labels, Name }

const max_name_bytes = 255

// `folders` gives the folder of each crowd that has one. The rest lie at the top of the batch.
pub data Layout { folders: Map<Labels, Name> }

pub fn Layout.folder_of(self, shown: Labels) -> Name? { @folders.get(shown) }

// The name of each folder, once.
pub fn Layout.names(self) -> List<Name> { Set.of(@folders.values()).keys().sorted() }

// Whether these labels allow a folder, and the name may be one's.
spec fn may_be_in(shown: Labels, name: Name) -> Bool {
  shown.place != :withheld and name.size <= 255 and not name.has('/') and not name.starts_with(".")
}

// Whether `name` is the folder for the members that have these labels.
spec fn belongs_in(members: [Member], shown: Labels, name: Name) -> Bool {
  may_be_in(shown, name)
    and (any member in members { member.labels() == shown })
    and every member in members {
      if member.labels() == shown { member.comment.origin.district == name }
    }
}

// Each crowd that may have a folder has one, if they were asked for, and there are no others.
pub spec fn Layout.is_for(self, members: [Member], by_district: Bool) -> Bool {
  every shown: Labels, name: Name {
    (@folder_of(shown) == name) == (by_district and belongs_in(members, shown, name))
  }
}

// A folder has nobody from another district, and nobody whose place is withheld.
pub spec fn Layout.misplaces_nobody(self, members: [Member]) -> Bool {
  every member in members {
    if @folder_of(member.labels()) is some(name) {
      name == member.comment.origin.district and member.blur.area != :withheld
    }
  }
}

pub fn Layout.of(members: [Member], by_district: Bool) -> Layout {
  claim result.is_for(members, by_district)
  claim result.misplaces_nobody(members)

  var folders = Map<Labels, Name>()
  if not by_district { return Layout { folders } }
  for done, member in members {
    invariant every shown: Labels {
      if folders.get(shown) is some(name) {
        may_be_in(shown, name) and any other in members { other.labels() == shown }
      }
    }

    invariant every other in members[..done] {
      if may_be_in(other.labels(), other.comment.origin.district) { folders.has(other.labels()) }
    }

    invariant every shown: Labels, name: Name {
      if folders.has(shown) and belongs_in(members, shown, name) { folders.get(shown) == name }
    }

    shown = member.labels()
    district = member.comment.origin.district
    if shown.place != :withheld and is_folder_name(district) { folders[shown] = district }
  }

  // An office's crowd has two districts if the office moved while it waited. Two folders would
  // split that crowd, and show who wrote before the move.
  for done, member in members {
    invariant every shown: Labels {
      if folders.get(shown) is some(name) {
        may_be_in(shown, name) and any other in members { other.labels() == shown }
      }
    }

    invariant every other in members[..done] {
      if folders.get(other.labels()) is some(name) { name == other.comment.origin.district }
    }

    invariant every shown: Labels, name: Name {
      if belongs_in(members, shown, name) { folders.get(shown) == name }
    }

    shown = member.labels()
    if folders.get(shown) != member.comment.origin.district { _ = folders.swap_remove(shown) }
  }

  Layout { folders }
}

fn is_folder_name(name: Name) -> Bool {
  name.size <= max_name_bytes and not name.has('/') and not name.starts_with(".")
}

// Staff can't tell two crowds with the same heading apart by where they lie, whoever is in them.
pub proof fn folders_tell_nothing_new(one: [Member], other: [Member], shown: Labels) {
  require any member in one { member.labels() == shown }
  require any member in other { member.labels() == shown }
  claim Layout.of(one, true).folder_of(shown) == Layout.of(other, true).folder_of(shown)
}
