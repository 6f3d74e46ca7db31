// A dry run, which finds what a release would put in its new batch.
import time { Date }
import ./box
import ./claims
import ./crowds
import ./listing { Listing }
import ./planning { Proposal }
import ./turn { Turn }
import ./waiting

// `problems` has a line for each file that was left alone because it isn't a comment.
pub data Preview { listing: Listing, problems: List<Text> }

// It takes what `release.run` does.
pub fn run(folder: Path, wait: Duration, through: Date?, by_district: Bool) -> Preview {
  // It changes nothing. Taking the lock of a folder makes no file.
  claim never uses files except [files.read, Turn.begin]

  // It's refused where a release would be, and waits its turn.
  claim before Turn.begin(locked, _) { locked == folder and box.check_private(folder) returned _ }

  // It lists the plan that a release would make for the comments that no batch has claimed.
  claim before planning.propose(turn, claimed, _, _) {
    turn.folder == folder and any claims.pending_ids(_) returned ids { claimed == ids }
  }

  claim before planning.propose(_, _, size, given_through) {
    given_through == through and any box.read_settings(from) returned settings {
      from == folder and size == settings.crowd_size
    }
  }

  claim if succeeds {
    any crowds.plan returned plan { result.listing.describes(plan) }
  }

  // And the folders that a release would put them in.
  claim if succeeds {
    any crowds.plan returned plan {
      any planning.lay_out returned layout {
        planning.is_laid_out(layout, folder, plan.leaving, by_district)
          and result.listing.has_folders_of(plan, layout)
      }
    }
  }

  // It reads comments and plans in no other way.
  claim never uses waiting.read_all except [planning.propose]
  claim never uses crowds.plan except [planning.propose]

  crowd_size = box.read_settings(folder).crowd_size
  box.check_private(folder)
  turn = Turn.begin(folder, wait)
  claimed = claims.pending_ids(turn)
  if not claimed.is_empty() {
    Log.line("crowds: a batch is still to be delivered, and isn't listed")
  }

  Proposal { plan, problems } = planning.propose(turn, claimed, crowd_size, through)
  listing = Listing.of(plan, planning.lay_out(turn, plan.leaving, by_district))
  Preview { listing, problems }
}
