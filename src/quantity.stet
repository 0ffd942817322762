// A MIDI file's delta times and lengths. Each takes one to four bytes of seven bits, highest first,
// and every byte but the last has its top bit set.
import cursor { Cursor }
import ./refusal { Refusal }

pub type Quantity = Int where 0 <= it <= 0x0FFF_FFFF

pub spec fn encoding(value: Quantity) -> [u8] {
  if value < 0x80 {
    [u8(value)]
  } else if value < 0x4000 {
    [continued(value >> 7), u8(value % 0x80)]
  } else if value < 0x20_0000 {
    [continued(value >> 14), continued(value >> 7), u8(value % 0x80)]
  } else {
    [continued(value >> 21), continued(value >> 14), continued(value >> 7), u8(value % 0x80)]
  }
}

spec fn continued(bits: Quantity) -> u8 { u8(0x80 + bits % 0x80) }

pub fn write(value: Quantity, edit bytes: List<u8>) {
  claim bytes == old bytes + encoding(value)

  if value >= 0x20_0000 { bytes.push(u8(0x80 + value / 0x20_0000)) }
  if value >= 0x4000 { bytes.push(u8(0x80 + value / 0x4000 % 0x80)) }
  if value >= 0x80 { bytes.push(u8(0x80 + value / 0x80 % 0x80)) }
  bytes.push(u8(value % 0x80))
}

pub fn read(edit input: Cursor) -> Quantity {
  claim every written: Quantity {
    if (old input.rest).starts_with(encoding(written)) {
      succeeds and result == written and old input.rest == encoding(written) + input.rest
    }
  }

  offset = input.position()
  var value = 0
  for _ in 0..4 {
    byte = input.u8()
    value = value * 0x80 + byte % 0x80
    if byte < 0x80 { return value }
  }

  fail Refusal { offset, reason: :long_quantity }
}
