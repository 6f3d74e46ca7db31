// Releases each comment once. Releasers take turns, and each finishes any claim that an earlier one
// left before it plans a batch of its own.
import error
import time { Date }
import ./box
import ./claims { Delivery }
import ./crowds { CrowdSize }
import ./planning { Proposal }
import ./turn { Turn }
import ./waiting

// `problems` has a line for each file that was left alone because it isn't a comment.
pub data Outcome { deliveries: List<Delivery>, still_waiting: Size, problems: List<Text> }

// Labels are widened to the quarters and years that end by `through`, if there's one.
pub fn run(folder: Path, wait: Duration, through: Date?, by_district: Bool) -> Outcome {
  // The lock is taken once, and nothing is changed except while it's held.
  claim Turn.begin.calls.size <= 1
  claim never uses files except [files.read, Turn.begin, use_turn]

  // A release doesn't begin in a box that another account could look into, or tamper with.
  claim before Turn.begin(locked, _) { locked == folder and box.check_private(folder) returned _ }

  // It uses this box's crowd size, and doesn't succeed without having had its turn.
  claim before use_turn(turn, crowd_size, given_through, given_by_district) {
    turn.folder == folder
      and given_through == through
      and given_by_district == by_district
      and any box.read_settings(from) returned settings {
        from == folder and crowd_size == settings.crowd_size
      }
  }

  claim if succeeds { use_turn returned _ }

  crowd_size = box.read_settings(folder).crowd_size
  box.check_private(folder)
  use_turn(Turn.begin(folder, wait), crowd_size, through, by_district)
}

fn use_turn(turn: Turn, crowd_size: CrowdSize, through: Date?, by_district: Bool) -> Outcome {
  // Comments are only read after any earlier claim is finished, so none is left out as claimed.
  claim before planning.propose(_, claimed, _, _) {
    claims.finish returned _ and claims.make never called and claimed.is_empty()
  }

  // The one new batch is what the plan chose from those comments.
  claim before planning.propose(_, _, size, given_through) {
    size == crowd_size and given_through == through
  }

  claim before claims.make(_, members, _) {
    claims.make never called and any crowds.plan returned plan { members == plan.leaving }
  }

  // The option only decides where they lie in the batch.
  claim before claims.make(_, members, layout) {
    planning.is_laid_out(layout, turn.folder, members, by_district)
  }

  // If the plan chose anyone, a release only succeeds by delivering them.
  claim if succeeds {
    any crowds.plan returned plan { plan.leaving.is_empty() or claims.make returned _ }
  }

  claim if succeeds {
    after claims.make returned _ { claims.finish returned some(_) }
  }

  // A draft that fails isn't left to take up the room that drops need.
  claim after claims.make failed _ { claims.discard_unfinished called }

  // It reads comments and plans in no other way.
  claim never uses waiting.read_all except [planning.propose]
  claim never uses crowds.plan except [planning.propose]

  claim never uses files except [files.read, claims.finish, claims.make, claims.discard_unfinished]

  var deliveries = List<Delivery>()
  if claims.finish(turn) is some(inherited) { deliveries.push(inherited) }
  claims.discard_unfinished(turn)

  Proposal { plan, problems } = planning.propose(turn, claimed: Set(), crowd_size, through)
  if not plan.leaving.is_empty() {
    // This may read the settings again, which mustn't stop a release that has nothing to lay out.
    layout = planning.lay_out(turn, plan.leaving, by_district)
    claims.make(turn, plan.leaving, layout) catch e {
      // The next release tries again, and `e` says more.
      claims.discard_unfinished(turn) catch _ {}
      fail e
    }

    deliveries.push(claims.finish(turn) else fail error.other("the claim has disappeared"))
  }

  Outcome { deliveries, still_waiting: plan.staying.size, problems }
}
