// Decides when each event may use the output. A SysEx holds the output from its first byte to its
// last. Meanwhile the other sources' messages, SysExes and System Resets wait. Their other
// real-time bytes go through it, unless backlog.stet holds them behind a waiting event of their own
// source.
import ./backlog { Backlog }
import ./midi { Event }
import ./order { is_clock, is_transport, may_interrupt, same_order, unblocked }
import ./recording { Timed }
import ./stream_text { Milliseconds }

// A source is known by its position on the command line.
pub data Arrival { time: Milliseconds, source: Size, event: Event }

pub fn Arrival.timed(self) -> Timed { Timed { time: @time, event: @event } }

// `holder` is the source whose SysEx is going out.
pub type Gate { backlogs: List<Backlog>, pub readonly holder: Size? = none }
  claim if @holder is some(source) { source < @backlogs.size }

pub spec fn Gate.source_count(self) -> Int { @backlogs.size }

pub spec fn Gate.waiting(self, source: Int) -> [Timed] {
  if @backlogs.get(source) is some(own) { own.events() } else { [] }
}

pub spec fn Gate.is_held_by(self, source: Int) -> Bool { @holder is some(own) and own == source }

// Whether no other source's SysEx is going out.
pub spec fn Gate.is_open_to(self, source: Int) -> Bool { @holder is none or @is_held_by(source) }

pub spec fn Gate.can_release(self, source: Int) -> Bool {
  if @is_open_to(source) {
    @waiting(source).size > 0
  } else {
    unblocked(@waiting(source)) is not none
  }
}

// Whether all that is waiting has to wait.
pub spec fn Gate.is_settled(self) -> Bool {
  every source in 0..@source_count() { not @can_release(source) }
}

pub fn Gate.new(source_count: Size) -> Gate {
  claim result.source_count() == source_count and result.holder is none
  claim every source in 0..source_count { result.waiting(source).size == 0 }

  Gate { backlogs: List.filled(source_count, Backlog.new()) }
}

// Returns true if the event goes out now, and otherwise keeps it. Offer events in order of time and
// then of source, and after each one call `release` until it returns none.
pub fn Gate.admit(edit self, arrival: Arrival) -> Bool {
  spec waited = (old self).waiting(arrival.source)
  claim if result { leaves_sysex_whole(old @holder, arrival) }
  claim @holder == if result { holder_after(old @holder, arrival) } else { old @holder }

  // Only another source's SysEx makes an event wait. Even then a clock waits only behind its own
  // source's timing events, and a Start, Continue or Stop only behind any event of its own source.
  claim result == ((old self).is_open_to(arrival.source) or may_interrupt(arrival.event, waited))

  // An event that doesn't go is kept, last among its source's, and nothing else changes.
  claim @source_count() == (old self).source_count()
  claim every source in 0..@source_count() {
    @waiting(source)
      == if source == arrival.source and not result {
        waited + [arrival.timed()]
      } else {
        (old self).waiting(source)
      }
  }

  // One that goes passes nothing that it mustn't.
  claim if (old self).is_settled() {
    if result {
      same_order([arrival.timed()] + waited, waited + [arrival.timed()])
    } else {
      @is_settled()
    }
  }

  edit waiting = @backlogs[arrival.source]
  if @holder is none or @holder == arrival.source or waiting.lets_pass(arrival.event) {
    @note_sent(arrival)
    return true
  }

  waiting.push(Timed { time: arrival.time, event: arrival.event })
  false
}

// Returns the next waiting event that may go out now.
pub fn Gate.release(edit self) -> Arrival? {
  claim if result is some(arrival) {
    leaves_sysex_whole(old @holder, arrival) and @holder == holder_after(old @holder, arrival)
  } else {
    @holder == old @holder
  }

  // Whatever may go is released.
  claim (result is none) == (old self).is_settled()

  // Just that event leaves, and it passes nothing that it mustn't.
  claim @source_count() == (old self).source_count()
  claim if result is some(arrival) { arrival.source < @source_count() }
  claim every source in 0..@source_count() {
    if result is some(arrival) and arrival.source == source {
      same_order([arrival.timed()] + @waiting(source), (old self).waiting(source))
    } else {
      @waiting(source) == (old self).waiting(source)
    }
  }

  source = try @next_source()
  edit waiting = @backlogs[source]
  timed = try if @holder is none or @holder == source {
    waiting.pop()
  } else {
    waiting.pop_free_byte()
  }

  arrival = Arrival { time: timed.time, source, event: timed.event }
  @note_sent(arrival)
  arrival
}

// The holder goes first, and otherwise the source with the oldest event that may go.
fn Gate.next_source(self) -> Size? {
  claim if result is some(source) {
    source < @source_count() and @can_release(source)
  } else {
    @is_settled()
  }

  if @holder is some(holder) and @backlogs[holder].first() is not none { return holder }
  var earliest: Arrival? = none
  for source, waiting in @backlogs {
    invariant if earliest is some(found) {
      found.source < source and @can_release(found.source)
    } else {
      every each in 0..source { not @can_release(each) }
    }

    next = (if @holder is none { waiting.first() } else { waiting.free_byte() }) else continue
    if earliest is some(other) and other.time <= next.time { continue }
    earliest = Arrival { time: next.time, source, event: next.event }
  }

  earliest?.source
}

fn Gate.note_sent(edit self, arrival: Arrival) {
  proved require arrival.source < @backlogs.size

  if arrival.event is :sysex_start { @holder = arrival.source }
  if arrival.event is :sysex_end { @holder = none }
}

pub spec fn leaves_sysex_whole(holder: Size?, sent: Arrival) -> Bool {
  holder is none or holder == sent.source or is_clock(sent.event) or is_transport(sent.event)
}

pub spec fn holder_after(holder: Size?, sent: Arrival) -> Size? {
  match sent.event {
    :sysex_start => sent.source
    :sysex_end => none
    else => holder
  }
}
