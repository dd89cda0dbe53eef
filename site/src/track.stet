// A record of where the tandem has been. Both tyre marks, and so every cloth, are drawn from one.
import ./plane { Direction }
import ./tandem { Tandem, front_rolls, goes_ahead, is_small_step, rear_rolls }

// Only this file can make a track, so every track is one that could be ridden without a skid or
// a jump.
pub type Track { pub readonly steps: List<Tandem> }
  claim @steps.size >= 1
  claim every i in 1..@steps.size { is_ridden(@steps[i - 1], @steps[i]) }

spec fn is_ridden(from: Tandem, to: Tandem) -> Bool {
  rear_rolls(from, to)
    and front_rolls(from, to)
    and is_small_step(from, to)
    and goes_ahead(from, to)
}

pub spec fn Track.begins_with(self, start: Track) -> Bool {
  start.steps.size <= @steps.size
    and every i in 0..start.steps.size { identical(@steps[i], start.steps[i]) }
}

pub spec fn Track.ends_with(self, end: Track) -> Bool {
  first = @steps.size - end.steps.size
  first >= 0 and every i in 0..end.steps.size { identical(@steps[first + i], end.steps[i]) }
}

pub fn Track.new(start: Tandem) -> Track { Track { steps: [start] } }

pub fn Track.end(self) -> Tandem { @steps[@steps.size - 1] }

pub fn Track.roll(edit self, heading: Direction, reach: F64) {
  // A ride works these out with trigonometry, so they're checked on every call instead of proved.
  require 0.0 <= reach <= 1.0
  require @end().is_slight_turn(heading)

  // Riding on never redraws what has been ridden.
  claim @steps.size == old @steps.size + 1
  claim every i in 0..old @steps.size { identical(@steps[i], (old @steps)[i]) }
  claim identical(@end(), (old @end()).rolled(heading, reach))

  @steps.push(@end().rolled(heading, reach))
}

// The part of the track from one step onward.
pub fn Track.since(self, first: Int) -> Track {
  require 0 <= first < @steps.size

  claim result.steps.size == @steps.size - first
  claim every i in 0..result.steps.size { identical(result.steps[i], @steps[first + i]) }

  Track { steps: @steps[first..] }
}

// The part of the track up to and including one step.
pub fn Track.until(self, last: Int) -> Track {
  require 0 <= last < @steps.size

  Track { steps: @steps[..=last] }
}
