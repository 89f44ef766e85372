// Plans a course: which runs it has, and what the planner has to know about each of them.
import ./brick { header }
import ./outlook { Outlook, SlimRun }
import ./planner
import ./prices { Brief }
import ./run { Run }
import ./sketch { Section, Slice }
import ./span { Span }
import ./wall { Wall }

// How far a course may stand out beyond what's under it.
const corbel = 45

pub fn plan_course(built: Wall, slice: Slice) -> List<Run> {
  claim if span.are_apart(slice.section.spans) { wall.are_in_order(result) }
  claim every run in result {
    every x in run.span.from..run.span.to { span.is_in(slice.section.spans, x) }
  }

  bed = bed_of(slice.section, built.bed())
  runs = plan_runs(built, slice, bed)

  // A run has no plan if it reaches out to a scrap of bed that no brick can be centered on. The
  // course is then planned again, as if that run's scraps weren't there.
  scraps = bed.filter(part => part.length() < header and not runs.any(run => run.span.holds(part)))
  if scraps.is_empty() { runs } else { plan_runs(built, slice, span.without(bed, scraps)) }
}

// Where a course would rest on what's `below` it, which is none for the whole of the ground.
fn bed_of(section: Section, below: List<Span>?) -> List<Span> {
  resting = span.shared(section.spans, section.underside)
  if below is some(parts) { span.shared(parts, resting) } else { resting }
}

fn plan_runs(built: Wall, slice: Slice, bed: [Span]) -> List<Run> {
  claim if span.are_apart(slice.section.spans) { wall.are_in_order(result) }
  claim every run in result {
    every x in run.span.from..run.span.to { span.is_in(slice.section.spans, x) }
  }

  parts = span.in_reach(slice.section.spans, bed, corbel)
  next_runs = runs_over(parts, built, slice)
  slim_runs = next_runs.filter_map(SlimRun.of)
  parts.filter_map(part => {
    brief = Brief {
      span: part,
      slots: slice.grid.slots(built.height(), part),
      square: copy slice.section.square,
      bed: bed.list(),
      joints_to_clear: built.top_joints(),
      joints_above: copy slice.joints_above,
      offset: built.offset,
    }

    neighbors = parts.filter(other => other != part)
    planner.plan(brief, Outlook(brief, slim_runs, next_runs, neighbors))
  })
}

// The runs that the next course will have, if these parts of this one are built.
fn runs_over(parts: [Span], built: Wall, slice: Slice) -> List<Brief> {
  bed = bed_of(slice.above, built.bed_over(parts, slice.section.full_height, built.height() + 1))
  span.in_reach(slice.above.spans, bed, corbel).map(part => Brief {
    span: part,
    slots: [],
    square: copy slice.above.square,
    bed: copy bed,
    joints_to_clear: built.joints_beside(parts),
    joints_above: copy slice.joints_beyond,
    offset: built.offset,
  })
}
