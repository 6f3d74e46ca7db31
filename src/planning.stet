// Works out a new batch from what's in the box, and changes nothing. A release and a dry run both
// come here, so that they agree.
import error
import time { Date }
import ./box
import ./crowds { CrowdSize, Member, Plan }
import ./layout { Layout }
import ./turn { Turn }
import ./waiting

// `problems` has a line for each file that was left alone because it isn't a comment.
pub data Proposal { plan: Plan, problems: List<Text> }

// Reads the waiting comments, apart from those in `claimed`, and plans which of them leave.
pub fn propose(turn: Turn, claimed: Set<Text>, crowd_size: CrowdSize, through: Date?) -> Proposal {
  claim before waiting.read_all(given_turn, given_claimed) {
    given_turn.folder == turn.folder and given_claimed == claimed
  }

  claim before crowds.plan(comments, size, given_through) {
    size == crowd_size
      and given_through == through
      and any waiting.read_all(_, _) returned found { comments == found.comments }
  }

  // Nothing is planned while any comment was promised more, even one that would have stayed.
  claim before crowds.plan(comments, size, _) {
    every comment in comments { comment.may_leave_among(size) }
  }

  // That plan is the one that's returned, and so it keeps every promise.
  claim if succeeds {
    any crowds.plan returned plan { identical(result.plan, plan) }
  }

  claim if succeeds { crowds.keeps_promises(result.plan.leaving) }

  found = waiting.read_all(turn, claimed)
  if crowds.largest_promise(found.comments) is some(promised) and promised > crowd_size {
    fail error.other("a waiting comment was promised a crowd of {promised}: correct the settings")
  }

  Proposal { plan: crowds.plan(found.comments, crowd_size, through), problems: found.problems }
}

// It reads the settings afresh, since an office may have moved while this release waited its turn.
pub fn lay_out(turn: Turn, members: [Member], by_district: Bool) -> Layout {
  if not by_district { return Layout.flat() }
  Layout.of(members, box.read_settings(turn.folder).districts)
}

// The layout has folders only if they were asked for, and then goes by the box's latest settings.
pub spec fn is_laid_out(
  layout: Layout,
  folder: Path,
  members: [Member],
  by_district: Bool,
) -> Bool {
  if by_district {
    last box.read_settings(from) returned settings
      and from == folder
      and layout.is_for(members, settings.districts)
  } else {
    layout.folders.is_empty()
  }
}
