// What a dry run shows of a plan. It has no comment's words, and no label of one that would wait.
import ./crowds { Plan }
import ./labels { Labels, Name }
import ./layout { Layout }

// `sizes` has the size of each crowd that would leave, and `folders` the number of files in each
// district's folder.
pub data Listing {
  sizes: Map<Labels, Int>,
  folders: Map<Name, Int>,
  would_leave: Size,
  would_wait: Size,
}

// It has each of the plan's crowds with its size, and no other labels.
pub spec fn Listing.describes(self, plan: Plan) -> Bool {
  @would_leave == plan.leaving.size and @would_wait == plan.staying.size and every shown: Labels {
    size = plan.leaving.count(member => member.labels() == shown)
    @sizes.has(shown) == (size > 0) and (@sizes.get(shown) else 0) == size
  }
}

// It has each folder that the layout puts a comment in, with how many, and no others.
pub spec fn Listing.has_folders_of(self, plan: Plan, layout: Layout) -> Bool {
  every name: Name {
    size = plan.leaving.count(member => layout.folder_of(member.labels()) == name)
    @folders.has(name) == (size > 0) and (@folders.get(name) else 0) == size
  }
}

pub fn Listing.of(plan: Plan, layout: Layout) -> Listing {
  claim result.describes(plan)
  claim result.has_folders_of(plan, layout)

  var sizes = Map<Labels, Int>(), folders = Map<Name, Int>()
  for member in plan.leaving {
    shown = member.labels()
    sizes.increment(shown)
    if layout.folder_of(shown) is some(name) { folders.increment(name) }
  }

  Listing { sizes, folders, would_leave: plan.leaving.size, would_wait: plan.staying.size }
}

// A line for each crowd, one for each folder, and then the totals. No label or name can have a tab
// or a newline in it.
pub fn Listing.lines(self) -> List<Text> {
  rows = @sizes.map((shown, size) => (shown.heading().lines().join("\t"), size)).sorted()
  folder_rows = @folders.map((name, size) => ("Folder: {name}", size)).sorted()
  (rows + folder_rows).map(((subject, size)) => "{size}\t{subject}")
    + ["{@would_leave} would leave, {@would_wait} would wait"]
}
