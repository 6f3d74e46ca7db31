// Releasers take turns by a lock on the holding folder, which the kernel frees if its holder dies.
import io
import ./box

// Only this module can make a Turn or reach its lock, and the lock lasts until the Turn is dropped.
// So a function that's given a Turn has the box to itself, apart from drops, until it returns.
pub type Turn { pub readonly folder: Path, lock: io.Lock }

// Another release held the lock for all of the wait.
pub data Busy {}

pub fn Turn.begin(folder: Path, wait: Duration) -> Turn {
  // The lock that it keeps is this box's, and keeps out every other releaser.
  claim if succeeds {
    result.folder == folder and any io.lock(path, _, is_shared) returned lock {
      path == lock_path(folder) and not is_shared and identical(lock, result.lock)
    }
  }

  claim io.lock.calls.size <= 1
  claim never uses files except [io.lock]

  lock = io.lock(lock_path(folder), wait) catch io.Error { reason: :busy, .. } { fail Busy {} }
  Turn { folder, lock }
}

fn lock_path(folder: Path) -> Path { "{box.holding(folder)}/" }
