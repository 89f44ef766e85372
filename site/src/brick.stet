// The sizes of a brick and its joints. Two headers and a joint are as long as one stretcher.
import ./span { Span }

pub const stretcher = 230
pub const header = 110
pub const usual_joint = 10
pub const tightest_joint = 7
pub const widest_joint = 13

// The height of a course: a brick and the mortar that it's bedded in.
pub const gauge = 80

pub type Length = Int where 1 <= it <= stretcher
pub type Joint = Int where tightest_joint <= it <= widest_joint

// A brick as it shows in the wall. One that `is_shaped` is trimmed to fit a slope or an arch, and
// its length is that of its longest edge.
pub data Brick { from: Int, length: Length, is_shaped: Bool = false }

pub fn Brick.to(self) -> Int { @from + @length }

pub fn Brick.span(self) -> Span { Span { from: @from, to: @to() } }

pub fn Brick.middle(self) -> Int { @from + @length / 2 }

// A header needs no cut, since it's a whole brick that's laid through the wall.
pub fn Brick.is_cut(self) -> Bool { @is_shaped or (@length != stretcher and @length != header) }
