import system { FakeDisk }
import unix { FakeProcess }

const kiosk_user = 1000

with Fs, Disk, FileInfo, FileControl = FakeDisk.new(),
  Process = FakeProcess { own_user: kiosk_user }

test "a box may belong to the kiosks' account or to root, and to nobody else" {
  io.make_private_folders(waiting("box"))
  file_details.chown(holding("box"), user: kiosk_user, group: none)
  file_details.chown(waiting("box"), user: kiosk_user, group: none)
  file_details.chown("box", user: each(kiosk_user, 0), group: none)
  check_private("box")
  file_details.chown("box", user: kiosk_user + 1, group: none)
  expect check_private("box") fails error.Error(_)
}
