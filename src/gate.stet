// Decides when each event may use the output. A SysEx holds the output from its first byte to its
// last, and meanwhile the other sources' events wait, apart from their real-time bytes.
import ./backlog { Backlog }
import ./midi { Event }
import ./recording { Timed }
import ./stream_text { Milliseconds }

// A source is known by its position on the command line.
pub data Arrival { time: Milliseconds, source: Size, event: Event }

// `holder` is the source whose SysEx is going out.
pub type Gate { backlogs: List<Backlog>, holder: Size? = none }

pub fn Gate.new(source_count: Size) -> Gate {
  Gate { backlogs: List.filled(source_count, Backlog.new()) }
}

// Returns true if the event goes out now, and otherwise keeps it. Offer events in order of time and
// then of source, and after each one call `release` until it returns none.
pub fn Gate.admit(edit self, arrival: Arrival) -> Bool {
  claim if result { leaves_sysex_whole(old @holder, arrival) }
  claim @holder == if result { holder_after(old @holder, arrival) } else { old @holder }

  // Only another source's SysEx makes an event wait.
  claim if old @holder is none or old @holder == arrival.source { result }

  edit waiting = @backlogs[arrival.source]
  if @holder is none or @holder == arrival.source or waiting.lets_pass(arrival.event) {
    @note_sent(arrival)
    return true
  }

  waiting.push(Timed { time: arrival.time, event: arrival.event })
  false
}

// Returns the next waiting event that may go out now.
pub fn Gate.release(edit self) -> Arrival? {
  claim if result is some(arrival) {
    leaves_sysex_whole(old @holder, arrival) and @holder == holder_after(old @holder, arrival)
  } else {
    @holder == old @holder
  }

  source = try @next_source()
  edit waiting = @backlogs[source]
  timed = try if @holder is none or @holder == source {
    waiting.pop()
  } else {
    waiting.pop_free_clock()
  }

  arrival = Arrival { time: timed.time, source, event: timed.event }
  @note_sent(arrival)
  arrival
}

// The holder goes first, and otherwise the source with the oldest event that may go.
fn Gate.next_source(self) -> Size? {
  if @holder is some(holder) and @backlogs[holder].first() is not none { return holder }
  var earliest: Arrival? = none
  for source, waiting in @backlogs {
    next = (if @holder is none { waiting.first() } else { waiting.free_clock() }) else continue
    if earliest is some(other) and other.time <= next.time { continue }
    earliest = Arrival { time: next.time, source, event: next.event }
  }

  earliest?.source
}

fn Gate.note_sent(edit self, arrival: Arrival) {
  if arrival.event is :sysex_start { @holder = arrival.source }
  if arrival.event is :sysex_end { @holder = none }
}

spec fn leaves_sysex_whole(holder: Size?, sent: Arrival) -> Bool {
  holder is none or holder == sent.source or sent.event is :real_time(_)
}

spec fn holder_after(holder: Size?, sent: Arrival) -> Size? {
  match sent.event {
    :sysex_start => sent.source
    :sysex_end => none
    else => holder
  }
}
