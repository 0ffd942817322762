// Plays the recordings side by side, and decides which event goes out when.
part proofs/timeline

import ./gate { Arrival, Gate }
import ./order { framing, framing_after, framing_when, same_order }
import ./recording { Recording, Timed }
import ./stream_text { Milliseconds }

// `positions` has how many of each source's events have arrived. `time` is when the latest one did.
// `sent` has what `next` has returned, by source.
pub type Timeline {
  pub readonly recordings: List<Recording>,
  positions: List<Size>,
  pub readonly gate: Gate,
  pub readonly time: Milliseconds = 0,
  pub readonly sent: ProofOnly<List<List<Timed>>>,
}
  claim @positions.size == @recordings.size
    and @gate.source_count() == @recordings.size
    and @sent.size == @recordings.size
  claim every source in 0..@recordings.size {
    is_up_to(@recordings[source].events, @positions[source], @time)
  }
  // Each event that has arrived has gone out or is waiting, once and in order.
  claim every source in 0..@recordings.size {
    same_order(
      @sent[source] + @gate.waiting(source),
      @recordings[source].events[..@positions[source]],
    )
  }
  // A source holds the gate just while what it has sent is inside a SysEx.
  claim every source in 0..@recordings.size {
    framing(@sent[source]) == framing_when(@gate.is_held_by(source))
  }

pub spec fn Timeline.is_in_sysex(self) -> Bool { @gate.holder is not none }

pub fn Timeline.new(take recordings: List<Recording>) -> Timeline {
  claim result.recordings == old recordings and not result.is_in_sysex()
  claim every events in result.sent { events.size == 0 }

  count = recordings.size
  Timeline {
    recordings,
    positions: List.filled(count, 0),
    gate: Gate.new(count),
    sent: proof_only(nothing_sent(count)),
  }
}

// Returns the next event to go out, which goes at `time`.
pub fn Timeline.next(edit self) -> Arrival? {
  claim terminates
  claim @recordings == old @recordings
  claim if result is some(arrival) {
    arrival.source < @recordings.size
      and @sent
        == (old @sent).with_item_at(arrival.source, (old @sent)[arrival.source] + [arrival.timed()])
  } else {
    @sent == old @sent
  }

  // It ends only when every event of every source has gone out, once and in order.
  claim if result is none {
    every source, each in @recordings { same_order(@sent[source], each.events) }
  }

  // Nothing goes early. What goes late goes at once, with the event that let it go.
  claim @time >= old @time
  claim if result is some(arrival) {
    if (old @gate).is_settled() {
      @time == arrival.time
    } else {
      @time == old @time and @time >= arrival.time
    }
  }

  // Only real-time bytes get inside a SysEx, and it isn't left open.
  claim if result is some(arrival) {
    gate.leaves_sysex_whole(old @gate.holder, arrival)
      and framing_when(@is_in_sysex())
        == framing_after(framing_when((old self).is_in_sysex()), arrival.event)
  } else {
    not @is_in_sysex() and not (old self).is_in_sysex()
  }

  spec before = @gate
  if @gate.release() is some(waited) {
    proof goes_in_order(
      @recordings[waited.source],
      @positions[waited.source],
      @sent[waited.source],
      waited.timed(),
      @gate.waiting(waited.source),
      before.waiting(waited.source),
    )
    @sent = proof_only(@sent.with_item_at(waited.source, @sent[waited.source] + [waited.timed()]))
    return waited
  }

  while next_arrival(@recordings, @positions) is some(arrival) {
    invariant @gate.is_settled() and @gate.holder == old @gate.holder and @time >= old @time
    invariant @positions.size == @recordings.size and @gate.source_count() == @recordings.size
    invariant every source in 0..@recordings.size {
      is_up_to(@recordings[source].events, @positions[source], @time)
    }

    invariant every source in 0..@recordings.size {
      same_order(
        @sent[source] + @gate.waiting(source),
        @recordings[source].events[..@positions[source]],
      )
    }

    decreases left_to_arrive(@recordings, @positions, @recordings.size)

    spec waited = @gate.waiting(arrival.source)
    proof arrives_in_order(
      @recordings[arrival.source].events,
      @positions[arrival.source],
      @sent[arrival.source],
      waited,
    )
    spec positions = @positions
    @positions[arrival.source] += 1
    proof one_less_to_arrive(@recordings, positions, @positions, arrival.source, @recordings.size)
    @time = arrival.time
    if @gate.admit(arrival) {
      proof goes_in_order(
        @recordings[arrival.source],
        @positions[arrival.source],
        @sent[arrival.source],
        arrival.timed(),
        waited,
        waited + [arrival.timed()],
      )
      @sent =
        proof_only(@sent.with_item_at(arrival.source, @sent[arrival.source] + [arrival.timed()]))
      return arrival
    }
  }

  prove @gate.holder is none by {
    if @gate.holder is some(holder) { same_framing(@sent[holder], @recordings[holder].events) }
  }

  none
}

// At equal times, the source that was named first goes first.
fn next_arrival(recordings: [Recording], positions: [Size]) -> Arrival? {
  require positions.size == recordings.size
  claim if result is some(arrival) {
    arrival.source < recordings.size
      and recordings[arrival.source].events.get(positions[arrival.source]) == arrival.timed()
  }

  claim every source, each in recordings {
    if each.events.get(positions[source]) is some(next) {
      result is some(arrival)
        and (arrival.time < next.time or (arrival.time == next.time and arrival.source <= source))
    }
  }

  var earliest: Arrival? = none
  for source, each in recordings {
    next = each.events.get(positions[source]) else continue
    if earliest is some(other) and other.time <= next.time { continue }
    earliest = Arrival { time: next.time, source, event: next.event }
  }

  earliest
}

// Whether `position` divides the events at `time`.
spec fn is_up_to(events: [Timed], position: Int, time: Milliseconds) -> Bool {
  0 <= position <= events.size
    and (every at in 0..position { events[at].time <= time })
    and (position == events.size or time <= events[position].time)
}
