// Merges the recordings, a turn at a time. The timeline picks each event, and the router adds what
// it needs to keep its meaning.
import ./gate { Arrival }
import ./midi { Channel, Event }
import ./order { framing_after, framing_when, same_order }
import ./parameters { Selection }
import ./receiver { Sent }
import ./recording { Recording, Timed }
import ./router { Router }
import ./stream_text { Milliseconds }
import ./timeline { Timeline }

// What went out for one source's event. `time` is after the arrival if it waited for a SysEx.
// `onto` is the channel that it was moved to, if any. `selection` is the source's own, after a
// control change.
pub type Turn {
  pub readonly time: Milliseconds,
  pub readonly arrival: Arrival,
  pub readonly onto: Channel?,
  pub readonly events: List<Event>,
  pub readonly selection: Selection?,
}
  claim @time >= @arrival.time
  claim router.passes_on(router.moved(@arrival.event, @onto), @events)

pub type Merger { pub readonly timeline: Timeline, routes: Router }
  // The router has been given just what has gone out, each event under its own source.
  claim @routes.source_count() == @timeline.sent.size
  claim every source, sent in @timeline.sent { @routes.played(source) == events_in(sent) }

// What went out in each turn so far.
pub spec fn Merger.stream(self) -> [Sent] { @routes.stream }

// The channel that the merge was asked to play on.
pub spec fn Merger.onto(self) -> Channel? { @routes.onto }

// Recordings with the same number in `files` are tracks of one file.
pub fn Merger.new(recordings: [Recording], files: [Size], onto: Channel?) -> Merger {
  require files.size == recordings.size
  claim result.timeline.recordings == recordings and not result.timeline.is_in_sysex()
  claim result.onto() == onto
  claim result.stream().size == 0 and every sent in result.timeline.sent { sent.size == 0 }

  Merger { timeline: Timeline.new(recordings), routes: Router.new(files, onto) }
}

pub fn Merger.next(edit self) -> Turn? {
  spec sent = old @timeline.sent
  claim terminates
  claim @timeline.recordings == old @timeline.recordings and @onto() == (old self).onto()
  claim if result is some(turn) {
    turn.time == @timeline.time
      and turn.onto == @onto()
      and @stream()
        == (old self).stream() + [Sent { source: turn.arrival.source, events: turn.events }]
      and turn.arrival.source < sent.size
      and @timeline.sent == sent.with_item_at(
        turn.arrival.source,
        sent[turn.arrival.source] + [turn.arrival.timed()],
      )
  }

  // It ends only when every event of every source has had its turn, once and in order.
  claim if result is none {
    every source, each in @timeline.recordings { same_order(sent[source], each.events) }
  }

  // After the whole merged stream so far, the event means what it would after its source's alone,
  // on the channel that it came on.
  claim if result is some(turn) {
    every channel in 0..16 {
      every habits: receiver.Habits {
        router.keeps_meaning(
          channel,
          router.moved(turn.arrival.event, @onto()),
          turn.events,
          receiver.real(habits, channel, turn.arrival.source, (old self).stream()),
          receiver.meant(
            habits.view(),
            router.came_on(turn.arrival.event),
            events_in(sent[turn.arrival.source]),
          ),
        )
      }
    }
  }

  // With a channel given, nothing goes out on another, not even what the merger adds.
  claim if result is some(turn) and @onto() is some(channel) {
    every each in turn.events {
      if each is :message(message) and message.status <= 0xEF { message.status % 16 == channel }
    }
  }

  // A note goes out by itself, still on or off, with its own key and velocity.
  claim if result is some(turn) and turn.arrival.event is :message(note) and note.status <= 0x9F {
    turn.events is [:message(out)]
      and (out.status / 16, out.first, out.second) == (note.status / 16, note.first, note.second)
  }

  // Only real-time bytes get inside a SysEx, and it isn't left open.
  claim if result is some(turn) {
    framing_when(@timeline.is_in_sysex())
      == framing_after(framing_when((old @timeline).is_in_sysex()), turn.arrival.event)
  } else {
    not (old @timeline).is_in_sysex()
  }

  arrival = try @timeline.next()
  events = @routes.route(arrival.source, arrival.event)
  selection = @routes.selection_for(arrival.source, arrival.event)
  Turn { time: @timeline.time, arrival, onto: @routes.onto, events, selection }
}

spec fn events_in(timed: [Timed]) -> [Event] { timed.map(each => each.event) }
