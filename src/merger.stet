// Plays the recordings side by side, and decides what goes out when.
import ./gate { Arrival, Gate }
import ./midi { Event }
import ./parameters { Selection }
import ./recording { Recording }
import ./router { Router }
import ./stream_text { Milliseconds }

// What went out for one source's event. `time` is after the arrival if it waited for a SysEx.
// `selection` is the source's own, after a control change.
pub data Turn { time: Milliseconds, arrival: Arrival, events: List<Event>, selection: Selection? }

pub fn merge(recordings: [Recording], send: fn(Turn)) {
  var gate = Gate.new(recordings.size), routes = Router.new(recordings.size)
  var positions = List.filled(recordings.size, 0)
  while next_arrival(recordings, positions) is some(arrival) {
    positions[arrival.source] += 1
    if gate.admit(arrival) { send(take_turn(edit routes, arrival.time, arrival)) }
    while gate.release() is some(waited) { send(take_turn(edit routes, arrival.time, waited)) }
  }
}

fn take_turn(edit routes: Router, time: Milliseconds, arrival: Arrival) -> Turn {
  events = routes.route(arrival.source, arrival.event)
  Turn { time, arrival, events, selection: routes.selection_for(arrival.source, arrival.event) }
}

// At equal times, the source that was named first goes first.
fn next_arrival(recordings: [Recording], positions: [Int]) -> Arrival? {
  var earliest: Arrival? = none
  for source, each in recordings {
    next = each.events.get(positions[source]) else continue
    if earliest is some(other) and other.time <= next.time { continue }
    earliest = Arrival { time: next.time, source, event: next.event }
  }

  earliest
}
