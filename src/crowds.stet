// Decides which comments may leave, and with which labels. It uses no files and no clock, so a
// comment's age can't matter.
import ./labels { Blur, Labels, Origin }

// The fewest comments that may share a combination of labels.
pub type CrowdSize = Int where it >= 2, "has to be at least 2"

// `id` is its file's name in the holding folder, and is never shown to staff.
pub data Comment { id: Text, origin: Origin, text: Text }

// A comment that has found a crowd.
pub data Member { comment: Comment, blur: Blur }

pub fn Member.labels(self) -> Labels { @comment.origin.labels(@blur) }

pub data Plan { leaving: List<Member>, staying: List<Comment> }

// Tries each blur in turn, from the sharpest, on the comments that have no crowd yet.
pub fn plan(waiting: [Comment], crowd_size: CrowdSize) -> Plan {
  var result = Plan { leaving: [], staying: copy waiting }
  for blur in Blur.all { result.gather(blur, crowd_size) }
  result
}

// Moves every group that's large enough under this blur from `staying` to `leaving`.
fn Plan.gather(edit self, blur: Blur, crowd_size: CrowdSize) {
  sizes = group_sizes(@staying, blur)
  crowded = @staying.filter(comment => sizes[comment.origin.labels(blur)] >= crowd_size)
  @staying.retain(comment => sizes[comment.origin.labels(blur)] < crowd_size)
  @leaving.append(crowded.map(comment => Member { comment, blur }))
}

fn group_sizes(comments: [Comment], blur: Blur) -> Map<Labels, Int> {
  var sizes = Map<Labels, Int>()
  for comment in comments { sizes.increment(comment.origin.labels(blur)) }
  sizes
}
