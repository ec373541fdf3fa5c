// The frames that are judged. Everything that the server finds, it finds in a Play.
import ./frames { Frame }

// Frames that never arrived and frames of loading screens leave the same gaps in the numbers.
pub type Play { pub readonly frames: List<Frame> }
  claim every frame in @frames { not frame.is_loading_screen() }
  claim numbers_rise(@frames)

pub spec fn numbers_rise(list: [Frame]) -> Bool {
  every later in 0..list.size {
    every earlier in 0..later { list[earlier].number < list[later].number }
  }
}

pub fn Play.new(received: [Frame]) -> Play {
  require frames.are_in_order(received)
  claim result.frames == received.filter(frame => not frame.is_loading_screen())

  Play { frames: received.filter(frame => not frame.is_loading_screen()) }
}

// How many frames are left out before the one at this position.
pub fn Play.missing_before(self, at: Int) -> Int { @frames[at].number - at }
