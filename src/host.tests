// A strict player for the MIDI files that the program writes. It's written from the standard and
// NOTES.md, with none of the program's code.
import ./helpers { hex }

// A whole message, with its status.
pub data Played { tick: Int, bytes: List<Int> }

fn next(edit rest: Deque<Int>) -> Int { rest.pop_front() else panic("the track is cut short") }

fn next_bytes(edit rest: Deque<Int>, count: Int) -> List<Int> {
  List.filled_by(count, _ => next(edit rest))
}

fn next_number(edit rest: Deque<Int>) -> Int {
  var number = 0
  for _ in 0..4 {
    byte = next(edit rest)
    number = (number << 7) | (byte & 0x7F)
    if byte < 0x80 { return number }
    if number == 0 { panic("a number is padded") }
  }

  panic("a number is too long")
}

// Panics unless the file is well formed, and leaves out just the statuses that it should.
pub fn play(file: [u8]) -> List<Played> {
  if file[..18] != hex("4D546864 00000006 0000 0001 61A8 4D54726B") { panic("bad header") }
  if file.be32(18) != u32(file.size - 22) { panic("bad track length") }
  if file[22..29] != hex("00FF510307A120") { panic("bad tempo") }
  if not file.ends_with(hex("00FF2F00")) { panic("bad End of Track") }

  var rest = Deque.of(file[29..file.size - 4].map(byte => Int(byte)))
  var played = List<Played>(), tick = 0, previous = 0
  while rest.size > 0 {
    tick += next_number(edit rest)
    is_omitted = rest[0] < 0x80
    status = if is_omitted { previous } else { next(edit rest) }
    if is_omitted != (status == previous and status is 0x80..=0xEF) { panic("bad running status") }
    previous = status
    bytes: List<Int> = match status {
      0x80..=0xBF | 0xE0..=0xEF => [status] + next_bytes(edit rest, 2)
      0xC0..=0xDF => [status] + next_bytes(edit rest, 1)
      0xF0 | 0xF7 => {
        size = next_number(edit rest)
        given = next_bytes(edit rest, size)
        if status == 0xF7 and given[0] <= 0xF0 { panic("an F7 event has another kind's message") }
        if status == 0xF0 { [0xF0] + given } else { given }
      }
      else => panic("bad status")
    }

    played.push(Played { tick, bytes })
  }

  played
}
