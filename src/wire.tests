fn frames_datagram(first: u32, start: u64, durations: [u32], markers: u8 = 0) -> List<u8> {
  var bytes = concat(["GSE1", [3], [7; 16]])
  bytes.put_be32(first)
  bytes.put_be64(start)
  for duration in durations {
    bytes.put_be32(duration)
    bytes.push(markers)
  }

  bytes
}

fn is_invalid(datagram: [u8]) -> Bool { parse(datagram) is some(Request { message: none, .. }) }

test "each frame starts where the one before it ends" {
  request = parse(frames_datagram(258, 1_000, [16, 17], markers: 9)) else panic("it's a request")
  expect request.message == :frames([
    Frame { number: 258, start: 1_000, duration: 16, markers: 9 },
    Frame { number: 259, start: 1_016, duration: 17, markers: 9 },
  ])
  expect request.answer(:conflict) == concat(["GSE1", [131, 5, 0, 0, 1, 2]])
}

test "frames are accepted up to the limits, and no further" {
  expect not is_invalid(frames_datagram(1_999_999, 86_399_999_999, [1], markers: 15))
  expect is_invalid(frames_datagram(1_999_999, 0, [1, 1]))
  expect is_invalid(frames_datagram(0, 86_399_999_999, [2]))
  expect is_invalid(frames_datagram(0, u64.max_value(), [1]))
  expect is_invalid(frames_datagram(0, 0, [1], markers: 16))
  expect is_invalid(frames_datagram(0, 0, [0]))
  expect is_invalid(frames_datagram(0, 0, []))
  expect is_invalid(frames_datagram(0, 0, [1, 1])[..42])
}

fn with_target(datagram: [u8], target: u32) -> List<u8> {
  concat(["GSE1", [4], datagram[5..33], target.be_bytes(), datagram[33..]])
}

test "a target comes after the start, and is each frame's" {
  datagram = with_target(frames_datagram(258, 1_000, [16, 17], markers: 9), 16_667)
  request = parse(datagram) else panic("it's a request")
  expect request.message == :frames([
    Frame { number: 258, start: 1_000, duration: 16, markers: 9, target: 16_667 },
    Frame { number: 259, start: 1_016, duration: 17, markers: 9, target: 16_667 },
  ])
  expect request.answer(:conflict) == concat(["GSE1", [132, 5, 0, 0, 1, 2]])
}

test "a target needs whole frames after it" {
  datagram = with_target(frames_datagram(0, 0, [1]), 16_667)
  expect not is_invalid(datagram) and is_invalid(datagram[..each(21..42)])
}

test "whatever follows a header, the answer is shorter than the request" (
  kind: Kind,
  body: List<u8>,
) {
  datagram = concat(["GSE1", [kind.code], [7; 16], body])
  request = parse(datagram) else panic("the header is right")
  expect request.answer(:invalid).size < datagram.size
}
