// Decides which comments may leave, and with which labels. It uses no files and no clock, so a
// comment's age only matters to whether its quarter or year is closed.
import time { Date }
import ./labels { Blur, Labels, Origin }

// The fewest comments that may share a combination of labels.
pub type CrowdSize = Int where it >= 2, "has to be at least 2"

// `id` is its file's name in the holding folder, and is never shown to staff. `promised` is the
// box's crowd size when it was dropped, or none if it was saved before drops recorded that.
pub data Comment { id: Text, origin: Origin, text: Text, promised: CrowdSize? }

pub spec fn Comment.may_leave_among(self, crowd_size: Int) -> Bool {
  if @promised is some(size) { crowd_size >= size }
}

pub fn largest_promise(comments: [Comment]) -> CrowdSize? {
  claim result is none or comments.any(comment => comment.promised == result)
  claim every comment in comments {
    comment.promised is none or (result is some(largest) and comment.may_leave_among(largest))
  }

  comments.filter_map(comment => comment.promised).max()
}

// A comment that has found a crowd.
pub data Member { comment: Comment, blur: Blur }

pub fn Member.labels(self) -> Labels {
  claim result.are_true_of(@comment.origin) and result == @comment.origin.labels(@blur)

  @comment.origin.labels(@blur)
}

pub data Plan { leaving: List<Member>, staying: List<Comment> }

// Every combination of labels among the members is shared by at least `crowd_size` of them.
pub spec fn nobody_stands_out(members: [Member], crowd_size: Int) -> Bool {
  every member in members {
    members.count(other => other.labels() == member.labels()) >= crowd_size
  }
}

// Each member shares its labels with as many as it was promised.
pub spec fn keeps_promises(members: [Member]) -> Bool {
  every member in members {
    member.comment.may_leave_among(members.count(other => other.labels() == member.labels()))
  }
}

// No member has a quarter or a year that isn't closed.
pub spec fn only_widens_closed(members: [Member], through: Date?) -> Bool {
  every member in members { member.labels().period.may_be_shown(through) }
}

// How many of the comments would have these labels under this blur.
spec fn group_size(comments: [Comment], blur: Blur, shown: Labels) -> Int {
  comments.count(comment => comment.origin.labels(blur) == shown)
}

spec fn has_no_crowd(comments: [Comment], blur: Blur, crowd_size: Int, through: Date?) -> Bool {
  every shown: Labels {
    shown.period.is_too_wide(through) or group_size(comments, blur, shown) < crowd_size
  }
}

// How many times the plan has this comment, whether it leaves or stays.
spec fn Plan.copies_of(self, comment: Comment) -> Int {
  @leaving.count(member => member.comment == comment) + @staying.count(other => other == comment)
}

// How many of the plan's comments have this id, whether they leave or stay.
spec fn Plan.uses_of(self, id: Text) -> Int {
  @leaving.count(member => member.comment.id == id) + @staying.count(other => other.id == id)
}

// Like `group_size`, for the comments that stay, or leave with a later blur than this one.
spec fn Plan.passed_over(self, blur: Blur, shown: Labels) -> Int {
  group_size(@staying, blur, shown) + @leaving.count(
    member => Int(member.blur) > Int(blur) and member.comment.origin.labels(blur) == shown
  )
}

// How many comments of this origin's district, language and month stay, or leave with their
// language withheld.
spec fn Plan.denied_language(self, origin: Origin) -> Int {
  @staying.count(comment => could_share_language(comment.origin, origin)) + @leaving.count(
    member => member.labels().language is none
      and could_share_language(member.comment.origin, origin)
  )
}

spec fn could_share_language(one: Origin, other: Origin) -> Bool {
  one.district == other.district
    and one.language == other.language
    and one.day.year == other.day.year
    and one.day.month == other.day.month
}

// Tries each blur in turn, from the sharpest, on the comments that have no crowd yet. `through` is
// the last day that a closed quarter or year may have, or none if labels aren't to be widened.
pub fn plan(waiting: [Comment], crowd_size: CrowdSize, through: Date?) -> Plan {
  claim nobody_stands_out(result.leaving, crowd_size)
  claim only_widens_closed(result.leaving, through)

  // No comment is lost, repeated, changed or made up.
  claim every comment: Comment {
    result.copies_of(comment) == waiting.count(other => other == comment)
  }

  // The same goes for ids. So a file isn't in the batch twice, or removed while its comment stays.
  claim every id: Text { result.uses_of(id) == waiting.count(other => other.id == id) }

  // No crowd is kept waiting, and none is blurred when an earlier blur would have done.
  claim every blur: Blur, shown: Labels {
    shown.period.is_too_wide(through) or result.passed_over(blur, shown) < crowd_size
  }

  // Words show their language even if a label doesn't. So whatever the order of the blurs, those
  // who could have left together under their district, language and month aren't split up.
  claim every origin: Origin { result.denied_language(origin) < crowd_size }

  var planned = Plan { leaving: [], staying: copy waiting }
  for done, blur in Blur.all {
    invariant every member in planned.leaving { Int(member.blur) < done }
    invariant every tried: Blur, shown: Labels {
      if Int(tried) < done and not shown.period.is_too_wide(through) {
        planned.passed_over(tried, shown) < crowd_size
      }
    }

    if blur.is_wide() and through is none { continue }  // It could find no crowd.
    planned.gather(blur, crowd_size, through)
  }

  proof ids_follow_comments(planned, waiting)
  prove every origin: Origin { planned.denied_language(origin) < crowd_size } by {
    denied_were_passed_over(planned, origin)
  }

  planned
}

// Moves every group that's large enough under this blur from `staying` to `leaving`, unless its
// quarter or year isn't closed.
fn Plan.gather(edit self, blur: Blur, crowd_size: CrowdSize, through: Date?) {
  claim if only_widens_closed(old @leaving, through) { only_widens_closed(@leaving, through) }
  claim if nobody_stands_out(old @leaving, crowd_size) { nobody_stands_out(@leaving, crowd_size) }
  claim every comment: Comment { @copies_of(comment) == (old self).copies_of(comment) }
  claim has_no_crowd(@staying, blur, crowd_size, through)
  claim every member in @leaving { member.blur == blur or (old @leaving).has(member) }
  claim every earlier: Blur, shown: Labels {
    if Int(earlier) < Int(blur) {
      @passed_over(earlier, shown) == (old self).passed_over(earlier, shown)
    }
  }

  sizes = group_sizes(@staying, blur)
  crowded =
    @staying.filter(comment => may_leave(comment.origin.labels(blur), sizes, crowd_size, through))

  @staying.retain(comment => not may_leave(comment.origin.labels(blur), sizes, crowd_size, through))
  joining = crowded.map(comment => Member { comment, blur })

  // A group moves whole, so each of its members brings the whole of its crowd along.
  prove every shown: Labels {
    if group_size(old @staying, blur, shown) >= crowd_size
        and not shown.period.is_too_wide(through) {
      joining.count(member => member.labels() == shown) == group_size(old @staying, blur, shown)
    }
  }

  prove every member in joining {
    group_size(old @staying, blur, member.labels()) >= crowd_size
      and not member.labels().period.is_too_wide(through)
  }

  prove nobody_stands_out(joining, crowd_size)
  proof crowds_join(@leaving, joining, crowd_size)
  @leaving.append(joining)
}

fn may_leave(
  shown: Labels,
  sizes: Map<Labels, Int>,
  crowd_size: CrowdSize,
  through: Date?,
) -> Bool {
  sizes[shown] >= crowd_size and not shown.period.is_too_wide(through)
}

fn group_sizes(comments: [Comment], blur: Blur) -> Map<Labels, Int> {
  claim every shown: Labels {
    (result.get(shown) else 0) == group_size(comments, blur, shown)
  }

  var sizes = Map<Labels, Int>()
  for comment in comments { sizes.increment(comment.origin.labels(blur)) }
  sizes
}

proof fn crowds_join(first: [Member], second: [Member], crowd_size: Int) {
  claim if nobody_stands_out(first, crowd_size) and nobody_stands_out(second, crowd_size) {
    nobody_stands_out(first + second, crowd_size)
  }
}

proof fn ids_follow_comments(planned: Plan, waiting: [Comment]) {
  require every comment: Comment {
    planned.copies_of(comment) == waiting.count(other => other == comment)
  }

  claim every id: Text {
    planned.uses_of(id) == waiting.count(other => other.id == id)
  }

  prove is_permutation(planned.leaving.map(member => member.comment) + planned.staying, waiting)
}

proof fn denied_were_passed_over(planned: Plan, origin: Origin) {
  spec shown = origin.labels(:district_language_month)
  claim planned.denied_language(origin) <= planned.passed_over(:district_language_month, shown)
}
