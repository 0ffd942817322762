// Decides when each event may use the output. A SysEx holds the output from its first byte to its
// last, and meanwhile the other sources' events wait, apart from their real-time bytes.
import ./midi { Event }
import ./stream_text { Milliseconds }

// A source is known by its position on the command line.
pub data Arrival { time: Milliseconds, source: Size, event: Event }

// One source's waiting events. `barriers` counts those that its real-time bytes mustn't overtake.
type Queue { arrivals: Deque<Arrival> = Deque(), barriers: Size = 0 }

// `holder` is the source whose SysEx is going out.
pub type Gate { queues: List<Queue>, holder: Size? = none }
  claim every source, queue in @queues {
    every arrival in queue.arrivals { arrival.source == source }
  }

pub fn Gate.new(source_count: Size) -> Gate { Gate { queues: List.filled(source_count, Queue {}) } }

// Returns true if the event goes out now, and otherwise keeps it. Offer events in order of time and
// then of source, and after each one call `release` until it returns none.
pub fn Gate.admit(edit self, arrival: Arrival) -> Bool {
  claim if result { leaves_sysex_whole(old @holder, arrival) }
  claim @holder == if result { holder_after(old @holder, arrival) } else { old @holder }

  // Only another source's SysEx makes an event wait.
  claim if old @holder is none or old @holder == arrival.source { result }

  edit queue = @queues[arrival.source]
  is_free = @holder is none or @holder == arrival.source
  if is_free or (can_interrupt(arrival.event) and queue.barriers == 0) {
    @note_sent(arrival)
    return true
  }

  queue.arrivals.push_back(arrival)
  if is_barrier(arrival.event) { queue.barriers += 1 }
  false
}

// Returns the next waiting event that may go out now.
pub fn Gate.release(edit self) -> Arrival? {
  claim if result is some(arrival) {
    leaves_sysex_whole(old @holder, arrival) and @holder == holder_after(old @holder, arrival)
  } else {
    @holder == old @holder
  }

  source = try (@holder else @longest_waiting())
  edit queue = @queues[source]
  arrival = try queue.arrivals.pop_front()
  if is_barrier(arrival.event) { queue.barriers -= 1 }
  @note_sent(arrival)
  arrival
}

fn Gate.longest_waiting(self) -> Size? {
  var earliest: Arrival? = none
  for queue in @queues {
    first = queue.arrivals.first() else continue
    if earliest is some(other) and other.time <= first.time { continue }
    earliest = first
  }

  earliest?.source
}

fn Gate.note_sent(edit self, arrival: Arrival) {
  if arrival.event is :sysex_start { @holder = arrival.source }
  if arrival.event is :sysex_end { @holder = none }
}

// A reset is a real-time byte, but it would wipe out the SysEx that it interrupted.
fn can_interrupt(event: Event) -> Bool { event is :real_time(byte) and byte != midi.system_reset }

// A Continue that overtook its Song Position would play from the wrong place. Once one real-time
// byte waits, the later ones have to wait too, to stay in order.
fn is_barrier(event: Event) -> Bool { event.is_cue() or event is :real_time(_) }

spec fn leaves_sysex_whole(holder: Size?, sent: Arrival) -> Bool {
  holder is none or holder == sent.source or sent.event is :real_time(_)
}

spec fn holder_after(holder: Size?, sent: Arrival) -> Size? {
  match sent.event {
    :sysex_start => sent.source
    :sysex_end => none
    else => holder
  }
}
