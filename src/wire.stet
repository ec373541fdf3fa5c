// The datagrams that a game sends, and the server's answers. README.md has their layout.
must not panic

import cursor
import ./frames { Frame, FrameNumber, Markers, Micros, Target }

const magic = "GSE1"
const answer_flag: u8 = 0x80

// This fits in one packet on any usual network.
pub const max_datagram_size = 1_200

pub const key_size = 16

// The secret that lets a game write to one session.
pub type SessionKey = List<u8> where it.size == key_size

pub table Kind | code: u8 {
  consent      | 1
  withdraw     | 2
  frames       | 3
  aimed_frames | 4
}

pub table Status | code: u8 {
  saved          | 0
  try_later      | 1
  invalid        | 2
  unknown_key    | 3
  no_consent     | 4
  conflict       | 5
}

pub type Batch = List<Frame> where it.size > 0
pub type Message = consent | withdraw | frames(Batch)

// `message` is none if the header is right, but what follows it isn't.
pub data Request { kind: Kind, key: SessionKey, message: Message? }

// Returns none for anything that doesn't have a request's header. That gets no answer, or two
// servers could answer each other forever.
pub fn parse(datagram: [u8]) -> Request? {
  claim if result?.message is some(:frames(batch)) { frames.is_timeline(batch) }

  var header = cursor.new(try datagram.strip_prefix(magic))
  code = header.u8() catch _ { return none }
  key = header.bytes(key_size) catch _ { return none }
  kind = try Kind.all.first_where(each_kind => each_kind.code == code)
  Request { kind, key, message: parse_message(kind, header.rest) }
}

fn parse_message(kind: Kind, body: [u8]) -> Message? {
  match kind {
    :consent => if body.is_empty() { :consent } else { none }
    :withdraw => if body.is_empty() { :withdraw } else { none }
    :frames => :frames(try parse_batch(body, none, try body.slice(12, body.size)))
    :aimed_frames => {
      target = try Target.of(try body.be32(12))
      :frames(try parse_batch(body, target, try body.slice(16, body.size)))
    }
  }
}

// `entries` is the end of the body, which has each frame's duration and markers.
fn parse_batch(body: [u8], target: Target?, entries: [u8]) -> Batch? {
  claim if result is some(parsed) { frames.is_timeline(parsed) }

  first = try FrameNumber.of(Int(try body.be32(0)))
  var start = try Micros.of(try Int.of(try body.be64(4)))
  var batch = List<Frame>()
  for entry in entries.chunks(5) {
    invariant every frame in batch { frame.number < first + batch.size and frame.end() <= start }

    duration = try Micros.of(Int(try entry.be32(0)))
    if duration == 0 { return none }
    markers = try Markers.of(try entry.get(4))
    number = try FrameNumber.of(first + batch.size)
    batch.push(Frame { number, start, duration, markers, target })
    start = try Micros.of(start + duration)
  }

  Batch.of(batch)
}

// An answer is shorter than any request, so a forged sender can't use it to multiply a flood.
pub fn Request.answer(self, status: Status) -> List<u8> {
  first_frame = if @message is some(:frames(batch)) { u32(batch[0].number) } else { u32(0) }
  concat([magic, [@kind.code | answer_flag, status.code], first_frame.be_bytes()])
}
