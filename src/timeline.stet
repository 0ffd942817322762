// Plays the recordings side by side, and decides which event goes out when.
import ./gate { Arrival, Gate }
import ./recording { Recording }
import ./stream_text { Milliseconds }

// `positions` has how many of each source's events have arrived. `time` is when the latest one did.
pub type Timeline {
  recordings: [Recording],
  positions: List<Size>,
  gate: Gate,
  pub readonly time: Milliseconds = 0,
}

pub fn Timeline.new(recordings: [Recording]) -> Timeline {
  Timeline {
    recordings,
    positions: List.filled(recordings.size, 0),
    gate: Gate.new(recordings.size),
  }
}

// Returns the next event to go out, which goes at `time`.
pub fn Timeline.next(edit self) -> Arrival? {
  if @gate.release() is some(waited) { return waited }
  while next_arrival(@recordings, @positions) is some(arrival) {
    @positions[arrival.source] += 1
    @time = arrival.time
    if @gate.admit(arrival) { return arrival }
  }

  none
}

// At equal times, the source that was named first goes first.
fn next_arrival(recordings: [Recording], positions: [Size]) -> Arrival? {
  var earliest: Arrival? = none
  for source, each in recordings {
    next = each.events.get(positions[source]) else continue
    if earliest is some(other) and other.time <= next.time { continue }
    earliest = Arrival { time: next.time, source, event: next.event }
  }

  earliest
}
