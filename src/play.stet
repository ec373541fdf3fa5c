// The frames that are judged. Everything that the server finds, it finds in a Play.
import ./frames { Frame, FrameNumber }

// Frames that never arrived and frames of loading screens leave the same gaps in the numbers. Of a
// loading screen only the frames' numbers are kept, to tell where a level ends.
pub type Play { pub readonly frames: List<Frame>, pub readonly screen_numbers: List<FrameNumber> }
  claim every frame in @frames { not frame.is_loading_screen() }
  claim numbers_rise(@frames)

pub spec fn numbers_rise(list: [Frame]) -> Bool {
  every later in 0..list.size {
    every earlier in 0..later { list[earlier].number < list[later].number }
  }
}

pub fn Play.new(received: [Frame]) -> Play {
  require frames.are_in_order(received)
  claim result.frames == received.filter(frame => not frame.is_loading_screen())
  claim result.screen_numbers
    == received.filter(frame => frame.is_loading_screen()).map(frame => frame.number)

  Play {
    frames: received.filter(frame => not frame.is_loading_screen()),
    screen_numbers: received.filter(frame => frame.is_loading_screen()).map(frame => frame.number),
  }
}

// How many frames are left out before the one at this position.
pub fn Play.missing_before(self, at: Int) -> Int { @frames[at].number - at }

// Whether there are frames at both of these positions, and no gap between them.
pub fn Play.is_unbroken(self, from: Int, to: Int) -> Bool {
  0 <= from < @frames.size
    and 0 <= to < @frames.size
    and @missing_before(from) == @missing_before(to)
}

// Splits some of its frames, which are in order, at each loading screen.
pub fn Play.by_level(self, some_frames: [Frame]) -> List<[Frame]> {
  some_frames.chunks_by(frame => @screen_numbers.partition_point(number => number < frame.number))
}

// When each gap between two of its frames begins.
pub fn Play.gap_times(self) -> List<Int> {
  var times = List<Int>()
  for at in 1..@frames.size {
    if not @is_unbroken(at - 1, at) { times.push(@frames[at - 1].end()) }
  }

  times
}
