// One run of core: where it is, how much came up, and how much of that is sound.
import json { Json }

pub type Millimetres = Int where it >= 0

// Rock quality (RQD) counts only the pieces that are at least this long.
const min_sound_piece = 100

// The depths include `top` but not `bottom`.
pub data Interval { top: Millimetres, bottom: Millimetres } where top < bottom
pub Interval is Json

pub spec fn Interval.covers(self, depth: Int) -> Bool { @top <= depth < @bottom }

pub fn Interval.length(self) -> Int { @bottom - @top }

pub fn Interval.overlaps(self, other: Interval) -> Bool {
  claim result == any depth: Int { @covers(depth) and other.covers(depth) }

  spec deeper_top = max(@top, other.top)
  prove if @top < other.bottom and other.top < @bottom {
    @covers(deeper_top) and other.covers(deeper_top)
  }

  @top < other.bottom and other.top < @bottom
}

pub type Run {
  pub readonly hole: Text,
  pub readonly depths: Interval,
  pub readonly recovered: Millimetres,
  pub readonly sound: Millimetres,  // the total length of the pieces that count toward RQD
}
  claim @sound <= @recovered

pub Run is Json

// Returns none if the pieces add up to more than was recovered.
pub fn Run.measure(
  hole: Str,
  depths: Interval,
  recovered: Millimetres,
  pieces: [Millimetres],
) -> Run? {
  claim (result is none) == (pieces.sum() > recovered)
  claim if result is some(run) {
    run.hole == hole
      and run.depths == depths
      and run.recovered == recovered
      and run.sound == pieces.sum(piece => if piece >= 100 { piece } else { 0 })
  }

  var total: Millimetres = 0, sound: Millimetres = 0
  for piece in pieces {
    if piece > recovered - total { return none }
    total += piece
    if piece >= min_sound_piece { sound += piece }
  }

  Run { hole, depths, recovered, sound }
}
