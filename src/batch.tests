import system { FakeDisk }
import time { Date }
import unix
import ./crowds { Comment }
import ./labels { Origin }

with Fs, Disk, FileInfo, FileControl = FakeDisk.new()

// Their labels are all the same, but their hidden offices, languages and days all differ.
fn members(texts: [Text]) -> List<Member> {
  List.filled_by(texts.size, index => {
    day = Date { year: 2027, month: 1, day: 1 + index }
    origin = Origin { office: "Office {index}", district: "North", language: "l{index}", day }
    text = texts[index]
    comment = Comment { id: "id-{text}", origin, text, promised: none }
    Member { comment, blur: :district_month }
  })
}

fn write_flat(batch: [Member]) { write("batch", batch, Layout.flat()) }

fn details(path: Path) -> unix.Metadata {
  file_details.metadata(path, follow: false) else panic("it's missing")
}

test "a file has the blurred labels and the text, and nothing else" {
  write_flat(members(["a", "b"]))
  heading = "District: North\nLanguage: (withheld)\nMonth: 2027-01\n"
  expect io.list_names("batch").map(name => io.read_text("batch/{name}")).sorted()
    == ["{heading}\na\n", "{heading}\nb\n"]
}

test "names are fresh, times and modes are uniform, and inodes follow the names" {
  Fs.default_umask = 0o077
  write_flat(members(List.filled_by(20, index => "text {index}")))
  uniform = FileTime.of(Date { year: 2000, month: 1, day: 1 }.start_of_day())
  folder = details("batch")
  expect (folder.mode, folder.modified, folder.accessed) == (0o755, uniform, uniform)
  names = io.list_names("batch")
  expect names.size == 20 and names.all(name => name.size == 36 and not name.contains("id-"))
  files = names.map(name => details("batch/{name}"))
  expect files.all(file => (file.mode, file.modified, file.accessed) == (0o644, uniform, uniform))
  expect files.map(file => file.inode).is_sorted()
}

test "every order of three comments is about as likely" {
  var seen = Map<Text, Int>()
  for _ in 0..600 {
    write_flat(members(["a", "b", "c"]))
    texts = io.list_names("batch").map(name => io.read_text("batch/{name}"))
    seen.increment(texts.map(text => copy text.last_bytes(2)).join(""))
    io.remove_tree("batch")
  }

  // Each count has a mean of 100 and a standard deviation of 9.
  expect seen.size == 6 and seen.all((_, count) => 55 <= count <= 145)
}

test "districts' folders are like the batch's own, and inodes follow the names across them" {
  Fs.default_umask = 0o077
  districts: List<Name> = ["South", "Hill/Dale", "North"]
  var batch = members(List.filled_by(21, index => "text {index}"))
  for index, edit member in batch { member.comment.origin.district = districts[index % 3] }
  write("batch", batch, Layout.of(batch, Map()))
  uniform = FileTime.of(Date { year: 2000, month: 1, day: 1 }.start_of_day())
  folders = [details("batch"), details("batch/North"), details("batch/South")]
  expect folders.all(made => (made.mode, made.modified, made.accessed) == (0o755, uniform, uniform))
  expect folders.map(made => made.inode).is_sorted()
  entries = io.walk("batch", _ => true).filter(entry => entry.name.ends_with(".txt"))
  files = entries.sorted_by(entry => entry.name.last_bytes(36)).map(entry => details(entry.path))
  expect files.size == 21 and files.map(file => file.inode).is_sorted()
  expect files.all(file => (file.mode, file.modified, file.accessed) == (0o644, uniform, uniform))
}
