// The bytes that cross the network, and the checksum that guards them. Without it, a bit that
// flipped in transit would get a healthy replica blamed.
//
// A frame with a whole history in it can be sent, damaged and checked thousands of times, so its
// copies share their bytes, and none of those steps takes a pass over them.
import crc

pub const checksum_size = 4

// The CRC-32 of any bytes that end in their own checksum, and of no others.
const sealed_crc = 0x2144_df1c

pub type Frame {
  original: Frozen<List<u8>>,
  flipped_bit: Int? = none,
  // The CRC-32 of all of the bytes, with that bit flipped.
  crc: u32,
}

pub fn Frame.of(take bytes: List<u8>) -> Frame {
  Frame { crc: crc.crc32(0, bytes), original: Frozen.of(bytes) }
}

// Returns a frame of the body and then its checksum.
pub fn Frame.seal(take body: List<u8>) -> Frame {
  body.put_le32(crc.crc32(0, body))
  Frame.of(body)
}

// Returns the body, or none if the checksum is wrong. Any one flipped bit makes it wrong, so a
// frame that passes has its original bytes.
pub fn Frame.unseal(self) -> [u8]? {
  if @crc == sealed_crc { @original.slice(0, @size() - checksum_size) } else { none }
}

pub fn Frame.size(self) -> Size { @original.size }

// Bits are numbered from the lowest of the first byte. The network damages a frame at most once.
pub fn Frame.flip(edit self, bit: Int) {
  require 0 <= bit < @size() * 8, @flipped_bit is none

  @flipped_bit = bit

  // A CRC is the remainder of a polynomial whose terms are the bits, and the last bit's is x^32. So
  // a flip adds that one term's remainder, whatever the other bits are.
  @crc ^= power_of_x(@size() * 8 - 1 - bit + 32)
}

// The rest is arithmetic on polynomials modulo CRC-32's. A u32's highest bit is the term x^0.
fn power_of_x(exponent: Int) -> u32 {
  var power = low_powers[exponent % max_low_power], square = low_powers[max_low_power]
  var rest = exponent / max_low_power
  while rest > 0 {
    if rest % 2 == 1 { power = multiply(power, square) }
    square = multiply(square, square)
    rest /= 2
  }

  power
}

// Most frames are small enough to need only this table.
const max_low_power = 4096
const low_powers = powers_up_to(max_low_power)

fn powers_up_to(exponent: Int) -> List<u32> {
  var powers: List<u32> = [1 << 31]
  for previous in 0..exponent { powers.push(times_x(powers[previous])) }
  powers
}

fn multiply(one: u32, other: u32) -> u32 {
  var product: u32 = 0
  for place in 0..32 { product = times_x(product) ^ (((one >> place) & 1) * other) }
  product
}

fn times_x(polynomial: u32) -> u32 { (polynomial >> 1) ^ ((polynomial & 1) * 0xedb8_8320) }
