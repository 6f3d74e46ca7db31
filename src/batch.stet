// Writes the folder that staff receive. Its files are new ones, so they inherit no name, owner,
// inode or time from the files that the kiosks dropped.
import file_details
import io
import system { FileTime }
import ./crowds { Member }
import ./waiting { random_name }

// The start of 2000 in UTC. Unlike 1970, it survives a copy to a zip file or a FAT disk.
const uniform_seconds = 946_684_800

// Makes `folder`, with a file for each member. It syncs nothing.
pub fn write(folder: Path, members: [Member]) {
  file_details.make_folder(folder, 0o700, durable: false)

  // The files are made in the order of their random names, which is the shuffle. So what can't be
  // set, such as an inode's number or its birth time, tells no more than the name does.
  names = List.filled_by(members.size, _ => "{random_name()}.txt")
  var order = List.filled_by(members.size, index => index)
  order.sort_by(index => names[index][..])
  for index in order { write_file("{folder}/{names[index]}", members[index]) }
  make_uniform(folder, 0o755)
}

fn write_file(path: Path, member: Member) {
  file = io.create_new(path, replacing: none)
  file.add("{member.labels().heading()}\n{member.comment.text}\n")
  file.close()
  make_uniform(path, 0o644)
}

// The mode ignores the umask, which could show which kiosk made the batch, or lock staff out.
// Who may read batches is decided by the folder that they're delivered to.
fn make_uniform(path: Path, mode: Int) {
  time = FileTime.from_seconds(uniform_seconds)
  file_details.chmod(path, mode)
  file_details.set_times(path, modified: time, accessed: time)
}
