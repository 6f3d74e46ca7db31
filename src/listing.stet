// What a dry run shows of a plan. It has no comment's words, and no label of one that would wait.
import ./crowds { Plan }
import ./labels { Labels }

// `sizes` gives the size of each crowd that would leave.
pub data Listing { sizes: Map<Labels, Int>, would_leave: Size, would_wait: Size }

// It has each of the plan's crowds with its size, and no other labels.
pub spec fn Listing.describes(self, plan: Plan) -> Bool {
  @would_leave == plan.leaving.size and @would_wait == plan.staying.size and every shown: Labels {
    size = plan.leaving.count(member => member.labels() == shown)
    @sizes.has(shown) == (size > 0) and (@sizes.get(shown) else 0) == size
  }
}

pub fn Listing.of(plan: Plan) -> Listing {
  claim result.describes(plan)

  var sizes = Map<Labels, Int>()
  for member in plan.leaving { sizes.increment(member.labels()) }
  Listing { sizes, would_leave: plan.leaving.size, would_wait: plan.staying.size }
}

// A line for each crowd, and then the totals. No label can have a tab or a newline in it.
pub fn Listing.lines(self) -> List<Text> {
  rows = @sizes.map((shown, size) => (shown.heading().lines().join("\t"), size)).sorted()
  rows.map(((heading, size)) => "{size}\t{heading}")
    + ["{@would_leave} would leave, {@would_wait} would wait"]
}
