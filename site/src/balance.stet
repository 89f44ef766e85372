// Whether the wall would stand. At the ground and at every bed joint, each connected part of what's
// above has to have its center of weight between the outermost points on which it rests.
//
// The bed joint at a level is the one under that course.
import ./head { Ledge }
import ./span { Span }

// A run, which weighs its length, or else a head or the ground, which weigh nothing. Within its
// span, it rests where it has its `underside`. It carries the next course where it has its
// `full_height`, and any course on its `ledges`.
pub data Block {
  level: Int,
  span: Span,
  is_run: Bool,
  underside: List<Span>,
  full_height: List<Span> = [],
  ledges: List<Ledge> = [],
}

const everywhere = Span { from: Int.min_value(), to: Int.max_value() }

pub const ground = Block {
  level: -1,
  span: everywhere,
  is_run: false,
  underside: [],
  full_height: [everywhere],
}

// One block lies on an earlier one. They're given by their places in the list of blocks.
data Contact { upper: Int, lower: Int, span: Span }

pub type Balance { pub readonly blocks: List<Block> = [ground], contacts: List<Contact> = [] }
  claim is_balanced(@blocks)
  claim are_contacts(@blocks, @contacts)

// Any one connected part is a Part, and so are several together, which stand if each of them does.
spec data Part { members: List<Bool> }

pub spec fn is_balanced(blocks: [Block]) -> Bool {
  opaque
  every joint: Int { joint < 0 or all_stand(blocks, joint) }
}

spec fn all_stand(blocks: [Block], joint: Int) -> Bool {
  every part: Part {
    if is_part(blocks, joint, part.members) { stands(blocks, joint, part.members) }
  }
}

spec fn is_member(members: [Bool], i: Int) -> Bool { 0 <= i < members.size and members[i] }

// The members are all above the joint, and none touches any other block that's above it.
spec fn is_part(blocks: [Block], joint: Int, members: [Bool]) -> Bool {
  every i, upper in blocks {
    if upper.level < joint {
      not is_member(members, i)
    } else {
      every j in 0..i {
        if blocks[j].level >= joint and contact_of(upper, blocks[j]) is not none {
          is_member(members, i) == is_member(members, j)
        }
      }
    }
  }
}

// The center of weight is at the moment over twice the weight.
spec fn stands(blocks: [Block], joint: Int, members: [Bool]) -> Bool {
  (weight, moment) = (weight_of(blocks, members), moment_of(blocks, members))
  weight == 0
    or ((any rest: Span {
      is_rest(blocks, joint, members, rest) and rest.from * 2 * weight <= moment
    })
      and (any rest: Span {
        is_rest(blocks, joint, members, rest) and moment <= rest.to * 2 * weight
      }))
}

// This is where one of the members lies on something that's below the joint.
spec fn is_rest(blocks: [Block], joint: Int, members: [Bool], rest: Span) -> Bool {
  any i in 0..blocks.size {
    any j in 0..i {
      is_member(members, i) and blocks[j].level < joint and contact_of(blocks[i], blocks[j]) == rest
    }
  }
}

spec fn weight_of(blocks: [Block], members: [Bool]) -> Int {
  claim result >= 0

  last = blocks.last() else return 0
  own = if is_member(members, blocks.size - 1) { own_weight(last) } else { 0 }
  weight_of(blocks[..blocks.size - 1], members) + own
}

spec fn moment_of(blocks: [Block], members: [Bool]) -> Int {
  claim if weight_of(blocks, members) == 0 { result == 0 }

  last = blocks.last() else return 0
  own = if is_member(members, blocks.size - 1) { own_weight(last) } else { 0 }
  moment_of(blocks[..blocks.size - 1], members) + own * (last.span.from + last.span.to)
}

spec fn own_weight(block: Block) -> Int {
  if block.is_run { max(block.span.to - block.span.from, 0) } else { 0 }
}

spec fn are_contacts(blocks: [Block], contacts: [Contact]) -> Bool {
  are_true = every it in contacts {
    0 <= it.lower < it.upper < blocks.size
      and contact_of(blocks[it.upper], blocks[it.lower]) == it.span
  }

  are_all = every i in 0..blocks.size {
    every j in 0..i {
      contact_of(blocks[i], blocks[j]) is none
        or (any it in contacts { it.upper == i and it.lower == j })
    }
  }

  are_true and are_all
}

// From the first to the last point at which one block lies on another, or none if it doesn't.
fn contact_of(upper: Block, lower: Block) -> Span? {
  claim never panics

  var found: Span? = none
  both = upper.span.clipped(lower.span)
  if lower.level < upper.level and lower.level + 1 == upper.level {
    for top in lower.full_height { found = upper.with_contact(found, both.clipped(top)) }
  }

  for ledge in lower.ledges {
    if ledge.level == upper.level { found = upper.with_contact(found, both.clipped(ledge.span)) }
  }

  found
}

fn Block.with_contact(self, so_far: Span?, top: Span) -> Span? {
  var found = so_far
  for part in @underside {
    met = part.clipped(top)
    if met.from < met.to {
      before = found else met
      found = Span { from: min(before.from, met.from), to: max(before.to, met.to) }
    }
  }

  found
}

pub fn Balance.new() -> Balance {
  claim result.blocks == [ground]

  Balance {}
}

// Adds a block, or returns false if it would tip any part. One that weighs nothing never does.
pub fn Balance.add(edit self, take block: Block) -> Bool {
  claim result == is_balanced(old @blocks + [old block])
  claim @blocks == (if result { old @blocks + [old block] } else { old @blocks })
  claim result or (old block).is_run

  var added = List<Contact>()
  for lower, under in @blocks {
    invariant every j in 0..lower {
      contact_of(block, @blocks[j]) is none
        or (any it in added { it.upper == @blocks.size and it.lower == j })
    }

    if contact_of(block, under) is some(span) {
      added.push(Contact { upper: @blocks.size, lower, span })
    }
  }

  (is_run, known) = (block.is_run, @contacts.size)
  @blocks.push(block)
  @contacts.append(added)
  prove are_contacts(@blocks, @contacts)
  prove @blocks[..@blocks.size - 1] == old @blocks
  if not is_run {
    prove every joint: Int {
      if joint >= 0 { all_stand(@blocks, joint) }
    } by {
      all_stand_as_before(@blocks, joint)
    }

    return true
  }

  if still_stands(@blocks, @contacts) { return true }

  _ = @blocks.pop()
  @contacts.truncate(known)
  false
}

// Only the part that has the last block in it needs weighing again, at each bed joint under that.
fn still_stands(blocks: [Block], contacts: [Contact]) -> Bool {
  proved require blocks.size > 0 and are_contacts(blocks, contacts)
  proved require is_balanced(blocks[..blocks.size - 1])
  claim result == is_balanced(blocks)

  for joint in 0..blocks[blocks.size - 1].level + 1 {
    members = last_part(blocks, contacts, joint)
    if not part_stands(blocks, contacts, joint, members) { return false }

    prove every part: Part {
      if is_part(blocks, joint, part.members) { stands(blocks, joint, part.members) }
    } by {
      stands_around(blocks, joint, members, part)
    }
  }

  true
}

// The blocks that are connected to the last one, above a bed joint.
fn last_part(blocks: [Block], contacts: [Contact], joint: Int) -> List<Bool> {
  proved require blocks.size > 0 and blocks[blocks.size - 1].level >= joint
  proved require are_contacts(blocks, contacts)
  claim result.size == blocks.size and result[blocks.size - 1] and is_part(blocks, joint, result)
  claim goes_with_last(blocks, joint, result)

  ties = contacts.filter(it => blocks[it.upper].level >= joint and blocks[it.lower].level >= joint)
  var members = List.filled(blocks.size, false)
  members[blocks.size - 1] = true
  while ties.any(it => members[it.upper] != members[it.lower]) {
    invariant goes_with_last(blocks, joint, members)

    for _, tie in reverse ties {
      if members[tie.upper] { members[tie.lower] = true }
    }

    for tie in ties {
      if members[tie.lower] { members[tie.upper] = true }
    }
  }

  members
}

// The members include the last block, are above the joint, and are in every part that it's in.
spec fn goes_with_last(blocks: [Block], joint: Int, members: [Bool]) -> Bool {
  members.size == blocks.size
    and is_member(members, blocks.size - 1)
    and (every i, block in blocks { block.level >= joint or not members[i] })
    and (every part: Part {
      if is_part(blocks, joint, part.members) and is_member(part.members, blocks.size - 1) {
        every i in 0..blocks.size { is_member(part.members, i) or not members[i] }
      }
    })
}

fn part_stands(blocks: [Block], contacts: [Contact], joint: Int, members: [Bool]) -> Bool {
  proved require are_contacts(blocks, contacts) and members.size == blocks.size
  claim result == stands(blocks, joint, members)

  var weight = 0, moment = 0
  for i, block in blocks {
    invariant weight == weight_of(blocks[..i], members)
    invariant moment == moment_of(blocks[..i], members)

    if members[i] and block.is_run and block.span.length() > 0 {
      weight += block.span.length()
      moment += block.span.length() * (block.span.from + block.span.to)
    }
  }

  rests = contacts.filter(it => members[it.upper] and blocks[it.lower].level < joint)
  weight == 0
    or (rests.any(it => it.span.from * 2 * weight <= moment)
      and rests.any(it => moment <= it.span.to * 2 * weight))
}

// A part that gets no weight from the last block stood without it, and has lost no rest.
proof fn stands_as_before(blocks: [Block], joint: Int, part: Part) {
  require blocks.size > 0 and is_balanced(blocks[..blocks.size - 1])
  require joint >= 0 and is_part(blocks, joint, part.members)
  require not blocks[blocks.size - 1].is_run or not is_member(part.members, blocks.size - 1)
  claim stands(blocks, joint, part.members)

  prove is_part(blocks[..blocks.size - 1], joint, part.members)
}

proof fn all_stand_as_before(blocks: [Block], joint: Int) {
  require blocks.size > 0 and is_balanced(blocks[..blocks.size - 1]) and joint >= 0
  require not blocks[blocks.size - 1].is_run or blocks[blocks.size - 1].level < joint
  claim all_stand(blocks, joint)

  prove every part: Part {
    if is_part(blocks, joint, part.members) { stands(blocks, joint, part.members) }
  } by {
    stands_as_before(blocks, joint, part)
  }
}

// A part that has the last block is that block's own part, and others that stand as they did.
proof fn stands_around(blocks: [Block], joint: Int, own: [Bool], part: Part) {
  require blocks.size > 0 and is_balanced(blocks[..blocks.size - 1]) and joint >= 0
  require is_part(blocks, joint, own) and goes_with_last(blocks, joint, own)
  require stands(blocks, joint, own) and is_part(blocks, joint, part.members)
  claim stands(blocks, joint, part.members)

  if is_member(part.members, blocks.size - 1) {
    others = Part {
      members: range_list(0, blocks.size).map(i => is_member(part.members, i) and not own[i]),
    }

    stands_as_before(blocks, joint, others)
    stand_together(blocks, joint, part.members, own, others.members)
  }
}

spec fn is_split(size: Int, whole: [Bool], a: [Bool], b: [Bool]) -> Bool {
  every i in 0..size {
    is_member(whole, i) == (is_member(a, i) or is_member(b, i))
      and not (is_member(a, i) and is_member(b, i))
  }
}

proof fn stand_together(blocks: [Block], joint: Int, whole: [Bool], a: [Bool], b: [Bool]) {
  require is_split(blocks.size, whole, a, b)
    and stands(blocks, joint, a)
    and stands(blocks, joint, b)
  claim stands(blocks, joint, whole)

  weights_add_up(blocks, whole, a, b)
  prove every rest: Span {
    if is_rest(blocks, joint, a, rest) or is_rest(blocks, joint, b, rest) {
      is_rest(blocks, joint, whole, rest)
    }
  }

  // Whichever of two rests is further out would do for both parts.
  prove every one: Span {
    every other: Span {
      if is_rest(blocks, joint, a, one) and is_rest(blocks, joint, b, other) {
        (one.from <= other.from
            or other.from * 2 * weight_of(blocks, a) <= one.from * 2 * weight_of(blocks, a))
          and (other.from <= one.from
            or one.from * 2 * weight_of(blocks, b) <= other.from * 2 * weight_of(blocks, b))
          and (one.to <= other.to
            or other.to * 2 * weight_of(blocks, b) <= one.to * 2 * weight_of(blocks, b))
          and (other.to <= one.to
            or one.to * 2 * weight_of(blocks, a) <= other.to * 2 * weight_of(blocks, a))
      }
    }
  }
}

proof fn weights_add_up(blocks: [Block], whole: [Bool], a: [Bool], b: [Bool]) {
  require is_split(blocks.size, whole, a, b)
  claim weight_of(blocks, whole) == weight_of(blocks, a) + weight_of(blocks, b)
  claim moment_of(blocks, whole) == moment_of(blocks, a) + moment_of(blocks, b)

  if blocks.size > 0 { weights_add_up(blocks[..blocks.size - 1], whole, a, b) }
}
