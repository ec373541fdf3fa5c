// A frame, as the game reports it.

// A session's quota. It's almost four hours at 144 frames a second.
pub const max_frames = 2_000_000

// Times are in microseconds, on the game's clock.
pub const millisecond = 1_000
pub const second = 1_000_000
pub const max_time = 24 * 3_600 * second

pub type FrameNumber = Int where 0 <= it < max_frames
pub type Micros = Int where 0 <= it <= max_time

// The time that the game allows for a frame. It's narrow, since a report holds millions of them.
pub type Target = u32 where millisecond <= it <= second

// Every frame carries its own markers, and no marker is ever switched on or off by a message. So a
// lost datagram can't make the server wrong about the frames that did arrive.
pub type Markers = u8 where it < 16

pub const loading_screen_bit: u8 = 8

pub table Activity | bit: u8 | title: Str {
  loading          | 1       | "loading"
  saving           | 2       | "saving"
  graphics         | 4       | "graphics preparation"
}

// A duration is only ever the game's own measurement. The server never works one out from the
// distance between two frames, or from when they arrived.
pub data Frame {
  number: FrameNumber,
  start: Micros,
  duration: Micros,
  markers: Markers = 0,
  target: Target? = none,
}

pub fn Frame.end(self) -> Int { @start + @duration }

// Many claims call these two, so their own spell out README.md's numbers.
pub fn Frame.is_during(self, activity: Activity) -> Bool {
  claim result == match activity {
    :loading => @markers % 2 == 1
    :saving => @markers / 2 % 2 == 1
    :graphics => @markers / 4 % 2 == 1
  }

  (@markers & activity.bit) != 0
}

pub fn Frame.is_loading_screen(self) -> Bool {
  claim result == (@markers >= 8)

  (@markers & loading_screen_bit) != 0
}

// A frame without a target is neither on time nor late. One with a target can be between the two.
// Many claims call these as well.
pub fn Frame.is_on_time(self) -> Bool {
  claim result == (@target is some(allowed) and 100 * @duration <= 120 * Int(allowed))

  @target is some(target) and 5 * @duration <= 6 * Int(target)
}

pub fn Frame.is_over_target(self) -> Bool { @target is not none and not @is_on_time() }

pub fn Frame.is_late(self) -> Bool {
  claim result
    == (@target is some(allowed)
      and 100 * @duration >= 175 * Int(allowed)
      and @duration - Int(allowed) >= 5_000)

  @target is some(target)
    and 4 * @duration >= 7 * Int(target)
    and @duration >= Int(target) + 5 * millisecond
}

// Whether one run of a game could have drawn these frames, in this order.
pub fn are_in_order(frames: [Frame]) -> Bool {
  claim result == is_timeline(frames)

  every i in 1..frames.size {
    frames[i - 1].number < frames[i].number and frames[i - 1].end() <= frames[i].start
  }
}

pub spec fn Frame.precedes(self, later: Frame) -> Bool {
  @number < later.number and @start + @duration <= later.start
}

// Whether one run of a game could have sent both.
pub spec fn Frame.agrees_with(self, other: Frame) -> Bool {
  self == other or @precedes(other) or other.precedes(self)
}

// The same as `are_in_order`, of every two frames.
pub spec fn is_timeline(list: [Frame]) -> Bool {
  every later in 0..list.size {
    every earlier in 0..later { list[earlier].precedes(list[later]) }
  }
}

// Adds the frames that are new. Returns none if any of them contradicts the others.
pub fn merge(kept: [Frame], arrived: [Frame]) -> List<Frame>? {
  // No frame is lost or made up, and no number is used twice.
  claim if result is some(merged) {
    are_in_order(merged)
      and every frame: Frame { merged.has(frame) == (kept.has(frame) or arrived.has(frame)) }
  }

  // Frames are refused only if two of them contradict each other.
  claim if is_timeline(kept) and is_timeline(arrived) {
    (result is not none) == every known in kept {
      every frame in arrived { known.agrees_with(frame) }
    }
  }

  var merged = copy kept
  merged.append(arrived.filter(frame => not kept.has(frame)))
  merged.sort_by(frame => frame.number)
  if are_in_order(merged) { merged } else { none }
}
