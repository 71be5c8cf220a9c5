import random

// The bytes as they'd arrive, with any damage.
pub fn bytes_of(frame: Frame) -> Frozen<List<u8>> {
  var current = frame.original
  if frame.flipped_bit is some(bit) {
    current.edit_value(bytes => { bytes[bit / 8] ^= u8(1) << (bit % 8) })
  }

  current
}

test "a sealed frame gives its body back, unless a bit has flipped" (body: List<u8>, choice: u32) {
  var frame = Frame.seal(body)
  expect frame.unseal() == body[..]
  frame.flip(Int(choice) % (frame.size() * 8))
  expect frame.unseal() is none
}

test "a frame's bytes and CRC are those of a plain copy with the same bit flipped" (seed: Int) {
  var rng = random.new(seed)
  sent = List.filled_by(rng.between(1, 1 << rng.below(12)), _ => u8(rng.below(256)))
  intact = Frame.of(sent)
  for _ in 0..4 {
    var damaged = copy intact, expected = copy sent
    bit = rng.below(sent.size * 8)
    damaged.flip(bit)
    expected[bit / 8] ^= u8(1) << (bit % 8)
    expect bytes_of(damaged).value == expected and damaged.crc == crc.crc32(0, expected)
  }

  expect bytes_of(intact).value == sent and intact.crc == crc.crc32(0, sent)
}

test "the CRC is right for a flip at either end of a large frame" {
  var frame = Frame.of(List.filled(1_000_000, u8(7)))
  frame.flip(each(0, 7_999_999))
  expect frame.crc == crc.crc32(0, bytes_of(frame).value)
}
