// A run is an unbroken part of a course, such as from a corner to a doorway.
import ./brick { Brick, Joint, Length }
import ./span { Span }

pub type Run {
  pub readonly span: Span,
  pub readonly bricks: List<Brick>,
  pub readonly joints: List<Span>,
}
  // Bricks and joints add up exactly to the run's length.
  claim @bricks.sum(it => Int(it.length)) + @joints.sum(it => it.to - it.from)
    == @span.to - @span.from
  // They take turns from one end to the other, with no gap and no overlap.
  claim @bricks.size == @joints.size + 1
  claim @bricks[0].from == @span.from
  claim @bricks[@joints.size].from + @bricks[@joints.size].length == @span.to
  claim every i, joint in @joints {
    joint.from == @bricks[i].from + @bricks[i].length and joint.to == @bricks[i + 1].from
  }
  claim every later, brick in @bricks {
    @span.from <= brick.from
      and brick.from + brick.length <= @span.to
      and (every earlier in 0..later {
        @bricks[earlier].from + @bricks[earlier].length < brick.from
      })
  }
  // No joint is stretched or squeezed by more than 3 mm to make that so.
  claim every joint in @joints { 7 <= joint.to - joint.from <= 13 }

pub fn Run.new(first: Brick) -> Run {
  claim result.bricks == [first]

  Run { span: first.span(), bricks: [first], joints: [] }
}

// Adds a joint and a brick at the right-hand end.
pub fn Run.extend(edit self, joint: Joint, length: Length, is_shaped: Bool = false) {
  claim @span.from == old @span.from and @span.to == old @span.to + joint + length
  claim @bricks == old @bricks + [Brick { from: @span.to - length, length, is_shaped }]

  next = Brick { from: @span.to + joint, length, is_shaped }
  @joints.push(Span { from: @span.to, to: next.from })
  @bricks.push(next)
  @span.to = next.to()
}
