import ./midi { Message }

const note: Event = :message(Message { status: 0x90, first: 60, second: 100 })
const song_position: Event = :message(Message { status: 0xF2, first: 16 })
const clock: Event = :real_time(0xF8)
const resume: Event = :real_time(0xFB)
const reset: Event = :real_time(0xFF)

// Offers one event each millisecond, and returns their times in the order that they went out.
fn order_of(events: [(Size, Event)]) -> List<Int> {
  var gate = Gate.new(3), order = List<Int>()
  for at, (source, event) in events {
    if gate.admit(Arrival { time: Milliseconds.units(at * 1000), source, event }) { order.push(at) }
    while gate.release() is some(arrival) { order.push(arrival.time.units / 1000) }
  }

  order
}

test "nothing waits while no SysEx is open" {
  expect order_of([(0, note), (1, song_position), (1, resume), (2, reset)]) == [0, 1, 2, 3]
}

test "messages wait for a SysEx and keep their order, while clocks go through it" {
  expect order_of([(0, :sysex_start), (2, note), (1, note), (1, clock), (2, note), (0, :sysex_end)])
    == [0, 3, 5, 1, 2, 4]
}

test "a SysEx that waited goes out whole, even if it is still arriving" {
  expect order_of([
    (0, :sysex_start),
    (1, :sysex_start),
    (2, note),
    (1, :sysex_data(1)),
    (0, :sysex_end),
    (0, note),
    (1, :sysex_data(2)),
    (1, :sysex_end),
  ]) == [0, 4, 1, 3, 6, 7, 2, 5]
}

test "Continue and its clocks wait behind their own Song Position, and other clocks don't" {
  expect order_of([
    (0, :sysex_start),
    (1, song_position),
    (1, resume),
    (1, clock),
    (2, clock),
    (0, :sysex_end),
    (0, :sysex_start),
    (1, clock),
    (0, :sysex_end),
  ]) == [0, 4, 5, 1, 2, 3, 6, 7, 8]
}

test "once its Song Position has gone, a clock doesn't wait for the next SysEx too" {
  expect order_of([
    (0, :sysex_start),
    (1, song_position),
    (2, :sysex_start),
    (1, note),
    (1, clock),
    (0, :sysex_end),
    (1, clock),
    (1, song_position),
    (1, clock),
    (2, :sysex_end),
  ]) == [0, 5, 1, 2, 4, 6, 9, 3, 7, 8]
}

test "a Start, Continue or Stop waits just while an earlier event of its own source does" {
  transport: Event = :real_time(each(0xFA, 0xFB, 0xFC))
  expect order_of([
    (0, :sysex_start),
    (1, transport),
    (1, note),
    (2, :sysex_start),
    (1, transport),
    (1, note),
    (1, clock),
    (1, transport),
    (1, clock),
    (0, :sysex_end),
    (2, :sysex_end),
  ]) == [0, 1, 9, 2, 3, 4, 6, 10, 5, 7, 8]
}

test "a reset waits for another source's SysEx, but not for its own" {
  expect order_of([(0, :sysex_start), (1, note), (1, reset), (0, reset), (0, :sysex_end)])
    == [0, 3, 4, 1, 2]
}
