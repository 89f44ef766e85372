// The building site, as time passes.
import shading { vec2 }
import ./fittings { Fitting }
import ./job { Deed, Job }
import ./light { Light }
import ./masonry { Masonry }
import ./piece { Piece }
import ./sketch { Sketch }
import ./stones

// `owed` is the working time that has passed, and that no deed has been done for yet.
pub type World {
  pub readonly job: Job,
  pub readonly masonry: Masonry = Masonry(),
  pub readonly fittings: List<Fitting> = [],
  time: F32 = 0,
  owed: F32 = 0,
}

pub fn World.new(take sketch: Sketch) -> World { World { job: Job(sketch) } }

// The work goes `pace` times as fast as usual, and everything else at its own speed.
pub fn World.step(edit self, seconds: F32, pace: F32) {
  @time += seconds
  @masonry.step(seconds)
  @owed += seconds * pace
  while @owed > 0 {
    if @job.step() is some(deed) {
      @show(deed)
      @owed -= seconds_for(deed)
    } else {
      @owed = 0
    }
  }

  fittings.follow(edit @fittings, @job.now.wall.heads, seconds)
}

table seconds_for(deed: Deed) -> F32 {
  :planned_course      => 0.25
  :laid_brick(_)       => 0.055
  :began_head          => 0.9
  :laid_stone(_, _, _) => 0.09
  :struck_form(_)      => 0
}

fn World.show(edit self, deed: Deed) {
  match deed {
    :laid_brick(laid) => @masonry.throw(Piece.of(laid), laid.level, vec2(900, -400))
    :laid_stone(opening, number, count) => {
      @masonry.throw(stones.piece(opening, number, count), opening.head_level(), vec2(900, -400))
    }
    else => {}
  }
}

pub fn World.light(self) -> Light { Light(2.2, @time) }
