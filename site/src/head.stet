// What spans an opening: a lintel, which is one stone, or an arch, which is built over a form.
import math { pi }
import ./balance { Block }
import ./brick { gauge, header }
import ./opening { Opening }
import ./span { Span }

// A point that has to be carried at a level.
pub data Foot { level: Int, x: Int }

// Where a finished head carries the course at a level.
pub data Ledge { level: Int, span: Span }

// An upright joint between a head and the course at a level.
pub data Abutment { level: Int, joint: Span }

// An arch has an odd number of stones. They go up the two sides in turn, and the last is the key.
pub type Head {
  pub readonly opening: Opening,
  pub readonly feet: List<Foot>,
  pub readonly block: Block,
  pub readonly ledges: List<Ledge>,
  pub readonly abutments: List<Abutment>,
  pub readonly stones: Int,
  pub readonly laid: Int = 0,
  pub readonly has_form: Bool,
}
  // In the wall's balance it weighs nothing, and only ties together what's on it and under it.
  claim not @block.is_run
  claim 0 <= @laid <= @stones
  // An arch that has no keystone yet always has its form under it.
  claim @has_form or @laid == @stones or @opening.kind == :window

pub fn Head.new(opening: Opening) -> Head {
  claim result.laid == 0 < result.stones

  var ledges = List<Ledge>(), abutments = List<Abutment>()
  for level in opening.head_level()..=opening.top() {
    for span in opening.shoulders(level) { ledges.push(Ledge { level, span }) }
    for joint in opening.upright_joints(level) { abutments.push(Abutment { level, joint }) }
  }

  is_arch = opening.kind != :window
  stones = if is_arch { 2 * max(stones_on_a_side(opening), 1) + 1 } else { 1 }
  block = Block {
    level: opening.head_level(),
    span: opening.extent(),
    is_run: false,
    underside: bearings_of(opening),
    ledges: copy ledges,
  }

  Head { opening, feet: feet_of(opening), block, ledges, abutments, stones, has_form: is_arch }
}

pub fn Head.is_closed(self) -> Bool { @laid == @stones }

// Nothing rests on an arch until its keystone is in.
pub fn Head.carries(self, level: Int, x: Int) -> Bool {
  @is_closed() and @ledges.any(ledge => ledge.level == level and ledge.span.has(x))
}

pub fn Head.lay_stone(edit self) {
  claim identical(self, Head { ..old self, laid: min(old @laid + 1, @stones) })

  if not @is_closed() { @laid += 1 }
}

// Takes the form away, unless the arch still needs it.
pub fn Head.strike_form(edit self) {
  claim identical(self, Head { ..old self, has_form: old @has_form and not @is_closed() })

  if @is_closed() { @has_form = false }
}

// A head bears on the wall at each side. A bullseye does so outside its ring, where there may be
// only a slim pier, so it takes no more than a header however deep the ring is.
fn bearings_of(opening: Opening) -> List<Span> {
  length = if opening.kind == :bullseye { header } else { opening.depth() }
  (gap, reach) = (opening.gap(opening.head_level() - 1), length / 2 - 5)
  [Span.around(gap.from - reach, reach), Span.around(gap.to + reach, reach)]
}

// It has a foot in the middle of each bearing, and an arch's form is propped from the sill.
fn feet_of(opening: Opening) -> List<Foot> {
  level = opening.head_level()
  var feet = bearings_of(opening).map(it => Foot { level, x: it.from + it.length() / 2 })
  if opening.kind != :window { feet.push(Foot { level: opening.sill, x: opening.center }) }
  feet
}

// The angles at which the right-hand curve begins and ends, counterclockwise from the horizontal.
pub fn sweep(opening: Opening) -> (F64, F64) {
  arc = opening.arc()
  radius = F64(arc.radius)
  start = if opening.kind == :bullseye { -pi / 2.0 } else { (F64(arc.drop) / radius).asin() }
  (start, (F64(arc.back) / radius).acos())
}

fn stones_on_a_side(opening: Opening) -> Int {
  (start, end) = sweep(opening)
  length = (end - start) * F64(opening.arc().radius + opening.depth() / 2)
  length.to_int_clamped() / gauge
}
