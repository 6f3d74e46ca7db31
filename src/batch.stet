// Writes the folder that staff receive. Its files are new ones, so they inherit no name, owner,
// inode or time from the files that the kiosks dropped.
import file_details
import io
import system { FileTime }
import ./crowds { Member }
import ./labels { Labels, Name }
import ./layout { Layout }
import ./random_names { is_random_name, random_name }

// The start of 2000 in UTC. Unlike 1970, it survives a copy to a zip file or a FAT disk.
const uniform_seconds = 946_684_800
const folder_mode = 0o755

// A file's name, and the position of its member in the list that was given.
data Slot { name: Text, index: Size }

// Makes `folder`, with a file for each member where the layout puts its crowd. It syncs nothing.
pub fn write(folder: Path, members: [Member], layout: Layout) {
  // The files are made in the order of one shuffle, and no member is left out. So what can't be
  // set, such as an inode's number or its birth time, tells no more than the name does.
  claim before write_file(path, labels, text) {
    last shuffle(members.size) returned slots
      and slots.get(write_file.calls.size) is some(slot)
      and path == file_in(folder, layout.folder_of(labels), slot)
      and members.get(slot.index) is some(member)
      and labels == member.labels()
      and text == member.comment.text
  }

  claim shuffle.calls.size <= 1
  claim if succeeds {
    write_file.calls.size == members.size and write_file never failed
  }

  // Only the folders are touched apart from that, so the files' times of change follow the names
  // too.
  claim before file_details.make_folder(made, _, _) { is_folder_of(made, folder, layout) }
  claim before finish_folders(finished, used) { finished == folder and identical(used, layout) }
  claim never uses files except [file_details.make_folder, write_file, finish_folders]

  file_details.make_folder(folder, 0o700, durable: false)
  for name in layout.names() {
    file_details.make_folder(folder_in(folder, name), 0o700, durable: false)
  }

  for slot in shuffle(members.size) {
    member = members[slot.index]
    shown = member.labels()
    write_file(file_in(folder, layout.folder_of(shown), slot), shown, member.comment.text)
  }

  finish_folders(folder, layout)
}

// Gives a batch's own folder, and those in it, the same permissions and times.
fn finish_folders(batch: Path, layout: Layout) {
  claim before make_uniform(changed, _) { is_folder_of(changed, batch, layout) }
  claim never uses files except [make_uniform]

  for name in layout.names() { make_uniform(folder_in(batch, name), folder_mode) }
  make_uniform(batch, folder_mode)
}

// What a batch has now: how many comments, and the folders that were listed to find that out.
pub data Contents { comments: Size, folders: List<Path> }

// It opens no file, since that would change the file's time of access.
pub fn survey(batch: Path) -> Contents {
  var found = Contents { comments: 0, folders: [] }
  found.add_folder(batch)
  found
}

// Nothing else can stand in for a comment that's missing, such as a backup or an emptied file.
fn Contents.add_folder(edit self, folder: Path) {
  @folders.push(folder)
  for name in io.list_names(folder) {
    path: Path = "{folder}/{name}"
    details = file_details.metadata(path, follow: false) else continue
    if details.kind is :folder {
      @add_folder(path)
    } else if details.kind is :file and details.size > 0 and is_random_name(name, ".txt") {
      @comments += 1
    }
  }
}

// Listing a folder changes its time of access, so this comes after a batch's last survey.
pub fn reset_times(contents: Contents) {
  claim never uses files except [set_uniform_times]

  for folder in contents.folders { set_uniform_times(folder) }
}

// Whether the path is the batch's own folder, or that of one of its crowds.
spec fn is_folder_of(path: Path, batch: Path, layout: Layout) -> Bool {
  path == batch or any _, name in layout.folders { path == folder_in(batch, name) }
}

fn folder_in(batch: Path, district: Name) -> Path { "{batch}/{district}" }

fn file_in(batch: Path, district: Name?, slot: Slot) -> Path {
  name = district else return "{batch}/{slot.name}"
  "{folder_in(batch, name)}/{slot.name}"
}

// Gives each member a random name, and puts them in the order of those names. It's only told how
// many there are, and can't read a file or the clock, so neither can depend on a comment.
fn shuffle(count: Size) -> List<Slot> uses Random {
  claim result.size == count
  claim every index in 0..count { result.count(slot => slot.index == index) == 1 }
  claim every at in 1..result.size { result[at - 1].name <= result[at].name }

  var slots = List.filled_by(count, index => Slot { name: "{random_name()}.txt", index })
  slots.sort_by(slot => slot.name[..])
  slots
}

// It isn't given the comment's origin or id, so it can't let them show.
fn write_file(path: Path, labels: Labels, text: Str) {
  claim before io.File.add(file, contents) {
    file.name == path.display()
      and contents == "{labels.heading()}\n{text}\n"
      and io.File.add never called
  }

  claim if succeeds { io.File.add returned _ and make_uniform(path) returned _ }
  claim before make_uniform(changed, _) { changed == path }
  claim never uses files except [io.create_new, io.File.add, io.File.close, make_uniform]

  file = io.create_new(path, replacing: none)
  file.add("{labels.heading()}\n{text}\n")
  file.close()
  make_uniform(path, 0o644)
}

// The mode ignores the umask, which could show which kiosk made the batch, or lock staff out.
// Who may read batches is decided by the folder that they're delivered to.
fn make_uniform(path: Path, mode: Int) {
  claim never uses files except [file_details.chmod, file_details.set_times]

  file_details.chmod(path, mode)
  set_uniform_times(path)
}

fn set_uniform_times(path: Path) {
  claim never uses files except [file_details.set_times]

  time = FileTime.from_seconds(uniform_seconds)
  file_details.set_times(path, modified: time, accessed: time)
}
