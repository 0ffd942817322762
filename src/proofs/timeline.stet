part of timeline

spec fn nothing_sent(source_count: Int) -> List<List<Timed>> {
  claim result.size == max(source_count, 0) and every events in result { events.size == 0 }

  if source_count <= 0 { [] } else { nothing_sent(source_count - 1) + [List<Timed>()] }
}

// How many events of the first `count` sources have yet to arrive.
spec fn left_to_arrive(recordings: [Recording], positions: [Size], count: Int) -> Int {
  claim result >= 0

  if not 0 < count <= min(recordings.size, positions.size) { return 0 }
  left_to_arrive(recordings, positions, count - 1)
    + max(recordings[count - 1].events.size - positions[count - 1], 0)
}

proof fn one_less_to_arrive(
  recordings: [Recording],
  before: [Size],
  after: [Size],
  source: Int,
  count: Int,
) {
  require before.size == recordings.size,
    after.size == recordings.size,
    0 <= count <= recordings.size
  require 0 <= source < recordings.size, before[source] < recordings[source].events.size
  require every at in 0..after.size {
    after[at] == before[at] + if at == source { 1 } else { 0 }
  }

  claim left_to_arrive(recordings, after, count)
    == left_to_arrive(recordings, before, count) - if source < count { 1 } else { 0 }
}

proof fn arrives_in_order(events: [Timed], position: Int, sent: [Timed], waiting: [Timed]) {
  require 0 <= position < events.size, same_order(sent + waiting, events[..position])
  claim same_order(sent + (waiting + [events[position]]), events[..position + 1])
}

// An event that leaves the gate in order is one that has arrived, and fits what its source has
// sent.
proof fn goes_in_order(
  recording: Recording,
  position: Int,
  sent: [Timed],
  next: Timed,
  left: [Timed],
  waiting: [Timed],
) {
  require 0 <= position <= recording.events.size
  require same_order(sent + waiting, recording.events[..position]),
    same_order([next] + left, waiting)
  claim same_order(sent + [next] + left, recording.events[..position])
  claim recording.events[..position].has(next)
  claim framing_after(framing(sent), next.event) is not :broken

  arrived = recording.events[..position]
  prove same_order(sent + [next] + left, arrived)
  prove order.without_clocks(arrived).has(next) or order.timing(arrived).has(next)
  stays_broken(arrived, recording.events[position..])
  prove arrived + recording.events[position..] == recording.events
  same_framing(sent + [next] + left, arrived)
  stays_broken(sent + [next], left)
}

proof fn stays_broken(first: [Timed], rest: [Timed]) {
  claim if framing(first) is :broken { framing(first + rest) is :broken }
}

proof fn same_framing(first: [Timed], second: [Timed]) {
  require same_order(first, second)
  claim framing(first) == framing(second)

  // Without their clocks, the two are the same list.
  framing_ignores_clocks(first)
  framing_ignores_clocks(second)
}

proof fn framing_ignores_clocks(events: [Timed]) {
  claim framing(order.without_clocks(events)) == framing(events)
}
