import ./helpers { hex }

// The examples in the MIDI file standard.
const examples: List<(Quantity, Text)> = [
  (0, "00"),
  (0x40, "40"),
  (0x7F, "7F"),
  (0x80, "8100"),
  (0x2000, "C000"),
  (0x3FFF, "FF7F"),
  (0x4000, "818000"),
  (0x10_0000, "C08000"),
  (0x1F_FFFF, "FFFF7F"),
  (0x20_0000, "81808000"),
  (0x800_0000, "C0808000"),
  (0xFFF_FFFF, "FFFFFF7F"),
]

test "a quantity is written in as few bytes as hold it" {
  for (value, digits) in examples {
    var bytes = List<u8>()
    write(value, edit bytes)
    expect bytes == hex(digits)
  }
}

test "a quantity is read, even if it takes more bytes than it needs" {
  for (value, digits) in examples + [(5, "80808005")] {
    bytes = hex("{digits} 7F")
    var input = cursor.new(bytes)
    expect read(edit input) == value
    expect input.remaining() == 1
  }
}
