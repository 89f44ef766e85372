// The building site, as time passes.
import math { tau }
import shading { clamp, mix, modulo, vec2 }
import ./apprentice { Apprentice, standing_reach, working_reach }
import ./brick { gauge }
import ./fittings { Fitting }
import ./job { Job }
import ./lens
import ./light { Light }
import ./masonry { Masonry }
import ./piece { Piece }
import ./progress { Deed }
import ./puffs { Puff }
import ./sketch { Sketch }
import ./stones
import ./tally { Tally }
import ./yard

// The sun crosses the sky as the wall goes up, and sinks to rake across it when it's finished.
const morning: F32 = 2.35
const afternoon: F32 = 0.72
const evening: F32 = 0.2

// `held_sun` is the sun's angle, if the viewer has set it.
// `admired` is the seconds since the wall was finished.
// `owed` is the working time that has passed, and that no deed has been done for yet.
pub type World {
  pub readonly job: Job,
  pub readonly masonry: Masonry = Masonry(),
  pub readonly fittings: List<Fitting> = [],
  pub readonly is_finished: Bool = false,
  pub readonly dust: List<Puff> = [],
  pub readonly blade_angle: F32 = 0,
  pub readonly apprentice: Apprentice = Apprentice { at: vec2(1500, 0) },
  pub readonly admired: F32 = 0,
  pub held_sun: F32? = none,
  sun_angle: F32 = morning,
  time: F32 = 0,
  owed: F32 = 0,
}

pub fn World.new(take sketch: Sketch) -> World { World { job: Job(sketch) } }

// Runs the first few seconds unseen, so that the page opens on work that's under way.
pub fn World.get_started(edit self) {
  for _ in 0..110 { @step(0.1, 1) }
}

// Takes down whatever no longer agrees with the sketch, and gives it a moment to fall.
pub fn World.follow(edit self, sketch: Sketch) {
  if sketch == @job.sketch { return }
  if @job.revise(sketch) is some(level) {
    @is_finished = false
    @masonry.take_down(level)
    @fittings.truncate(@job.now.wall.heads.size)
    @owed = -0.8
  }
}

// The work goes `pace` times as fast as usual, and everything else at its own speed.
pub fn World.step(edit self, seconds: F32, pace: F32) {
  @time += seconds
  @masonry.step(seconds)
  puffs.drift(edit @dust, seconds)
  if pace > 0 and not @is_finished { @blade_angle = modulo(@blade_angle + seconds * 5, tau) }
  @work(seconds * pace)
  fittings.follow(edit @fittings, @job.now.wall.heads, @job.sketch, seconds)
  @move_apprentice(seconds)
  @admired = if @is_finished { @admired + seconds } else { 0 }
  haste: F32 = if @held_sun is none { 0.7 } else { 9 }
  @sun_angle = mix(@sun_angle, @held_sun else @wanted_sun_angle(), min(seconds * haste, 1))
}

fn World.work(edit self, seconds: F32) {
  @owed += seconds
  while @owed > 0 {
    deed = @job.step() else {
      (@is_finished, @owed) = (true, 0)
      return
    }

    @show(deed)
    @owed -= seconds_for(deed)
  }
}

// He keeps to the plank, and stays on the ground until he has walked back to it.
fn World.move_apprentice(edit self, seconds: F32) {
  (left, right) = (F32(@job.sketch.footing().from), F32(@job.sketch.footing().to))
  if @is_finished { return @apprentice.rest(@resting_place(), seconds) }

  landing = @masonry.landing()
  wanted = clamp((landing else @apprentice.at).x, left + 100, right - 100)
  x = lens.within_site(wanted, working_reach)
  is_on_plank = left - 200 < @apprentice.at.x < right + 200
  wall_top = if is_on_plank { F32(@job.now.wall.height() * gauge) } else { 0 }
  @apprentice.work(x, wall_top, landing is not none, seconds)
}

fn World.resting_place(self) -> F32 {
  lens.within_site(F32(@job.sketch.footing().to + 420), standing_reach)
}

// He steps round the end of the wall to admire it, since a long one leaves him no room beside it.
pub fn World.is_apprentice_in_front(self) -> Bool {
  @is_finished and (@apprentice.at.x - @resting_place()).abs() < 40
}

fn World.wanted_sun_angle(self) -> F32 {
  risen = F32(@job.now.wall.height()) / F32(max(@job.sketch.height(), 1))
  if @is_finished { evening } else { mix(morning, afternoon, risen) }
}

table seconds_for(deed: Deed) -> F32 {
  :planned_course      => 0.25
  :laid_brick(_)       => 0.055
  :began_head          => 0.9
  :laid_stone(_, _, _) => 0.09
  :struck_form(_)      => 0
}

fn World.show(edit self, deed: Deed) {
  match deed {
    :laid_brick(laid) => {
      @masonry.throw(Piece.of(laid), laid.level, yard.source_of(laid))
      if laid.source != :whole {
        puffs.raise(edit @dust, yard.blade, puffs.dust, laid.brick.from)
      }
    }
    :laid_stone(opening, number, count) => {
      @masonry.throw(stones.piece(opening, number, count), opening.head_level(), yard.stone_source)
    }
    else => {}
  }
}

pub fn World.light(self) -> Light { Light(@sun_angle, @time) }

pub fn World.tally(self) -> Tally { Tally.of(@job, @is_finished) }
