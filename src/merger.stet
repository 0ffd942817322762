// Merges the recordings, a turn at a time. The timeline picks each event, and the router adds what
// it needs to keep its meaning.
import ./gate { Arrival }
import ./midi { Channel, Event }
import ./order { framing_after, framing_when, same_order }
import ./parameters { Setting }
import ./receiver { Sent, View }
import ./recording { Recording, Timed }
import ./router { Added, Routed, Router }
import ./routing_spec { came_on, keeps_meaning, moved, passes_on }
import ./sharing_spec { has_own_bank, has_own_parameter, takes_up }
import ./source { Source }
import ./stream_text { Milliseconds }
import ./timeline { Timeline }

// What went out for one source's event. `time` is after the arrival if it waited for a SysEx.
// `onto` is the channel that it was moved to, if any. `setting` is the source's own, after a
// control change.
pub type Turn {
  pub readonly time: Milliseconds,
  pub readonly arrival: Arrival,
  pub readonly onto: Channel?,
  pub readonly events: List<Event>,
  pub readonly added: Added,
  pub readonly setting: Setting?,
}
  claim @time >= @arrival.time
  claim passes_on(moved(@arrival.event, @onto), @events)

pub type Merger { pub readonly timeline: Timeline, routes: Router }
  // The router has been given just what has gone out, each event under its own source.
  claim @routes.source_count() == @timeline.sent.size
  claim every source, sent in @timeline.sent { @routes.played(source) == events_in(sent) }
  // A source that has its file to itself, as a text source does, takes up nothing.
  claim every source, sent in @timeline.sent {
    if sharing_spec.is_alone(source, @routes.sharing.file_numbers) {
      @routes.counted(source) == events_in(sent)
    }
  }

// What went out in each turn so far.
pub spec fn Merger.stream(self) -> [Sent] { @routes.stream }

// The channel that the merge was asked to play on.
pub spec fn Merger.onto(self) -> Channel? { @routes.onto }

// The number of each source's file.
pub spec fn Merger.file_numbers(self) -> [Size] { @routes.sharing.file_numbers }

// The events so far that count as the source's own.
pub spec fn Merger.counted(self, source: Int) -> [Event] { @routes.counted(source) }

pub fn Merger.new(take sources: List<Source>, onto: Channel?) -> Merger {
  spec given = old sources
  claim result.timeline.recordings == given.map(each => each.recording)
    and not result.timeline.is_in_sysex()
  claim result.onto() == onto and result.file_numbers() == given.map(each => each.file_number)
  claim every source in 0..given.size { result.counted(source).size == 0 }
  claim result.stream().size == 0 and every sent in result.timeline.sent { sent.size == 0 }

  routes = Router.new(sources.map(each => each.file_number), onto)
  var recordings = List<Recording>()
  for each in take sources { recordings.push(each.recording) }  // `map` would copy every event.
  Merger { timeline: Timeline.new(recordings), routes }
}

pub fn Merger.next(edit self) -> Turn? {
  spec sent = old @timeline.sent
  claim terminates
  claim @timeline.recordings == old @timeline.recordings and @onto() == (old self).onto()
  claim @file_numbers() == (old self).file_numbers()
  claim if result is some(turn) {
    turn.time == @timeline.time
      and turn.onto == @onto()
      and @stream()
        == (old self).stream() + [Sent { source: turn.arrival.source, events: turn.events }]
      and turn.arrival.source < sent.size
      and @timeline.sent == sent.with_item_at(
        turn.arrival.source,
        sent[turn.arrival.source] + [turn.arrival.timed()],
      )
  }

  // It ends only when every event of every source has had its turn, once and in order.
  claim if result is none {
    every source, each in @timeline.recordings { same_order(sent[source], each.events) }
  }

  // The event counts as its source's own, and as that of each track of its file that takes it up.
  claim if result is some(Turn { arrival, .. }) {
    every each, played in sent {
      counts = each == arrival.source
        or (@file_numbers()[each] == @file_numbers()[arrival.source]
          and takes_up(events_in(played), arrival.event))
      @counted(each) == (old self).counted(each) + if counts { [arrival.event] } else { [] }
    }
  }

  // Once a track has selected a bank or a parameter itself, no other changes that choice.
  claim every each, played in sent {
    every channel in 0..16 {
      every view: View {
        was = receiver.meant(view, channel, (old self).counted(each))
        now = receiver.meant(view, channel, @counted(each))
        if result is some(turn) and turn.arrival.source != each {
          (not has_own_bank(channel, events_in(played)) or now.bank == was.bank)
            and (not has_own_parameter(channel, events_in(played))
              or now.parameters == was.parameters)
        }
      }
    }
  }

  // After the whole merged stream so far, the event means what it would after just the events that
  // count as its source's own, on the channel that it came on.
  claim if result is some(turn) {
    every channel in 0..16 {
      every habits: receiver.Habits {
        keeps_meaning(
          channel,
          moved(turn.arrival.event, @onto()),
          turn.events,
          receiver.real(habits, channel, turn.arrival.source, (old self).stream()),
          receiver.meant(
            habits.view(),
            came_on(turn.arrival.event),
            (old self).counted(turn.arrival.source),
          ),
        )
      }
    }
  }

  // With a channel given, nothing goes out on another, not even what the merger adds.
  claim if result is some(turn) and @onto() is some(channel) {
    every each in turn.events {
      if each is :message(message) and message.status <= 0xEF { message.status % 16 == channel }
    }
  }

  // A note goes out by itself, still on or off, with its own key and velocity.
  claim if result is some(turn) and turn.arrival.event is :message(note) and note.status <= 0x9F {
    turn.events is [:message(out)]
      and (out.status / 16, out.first, out.second) == (note.status / 16, note.first, note.second)
  }

  // Only real-time bytes get inside a SysEx, and it isn't left open.
  claim if result is some(turn) {
    framing_when(@timeline.is_in_sysex())
      == framing_after(framing_when((old @timeline).is_in_sysex()), turn.arrival.event)
  } else {
    not (old @timeline).is_in_sysex()
  }

  arrival = try @timeline.next()
  Routed { events, added } = @routes.route(arrival.source, arrival.event)
  setting = @routes.setting_for(arrival.source, arrival.event)
  Turn { time: @timeline.time, arrival, onto: @routes.onto, events, added, setting }
}

spec fn events_in(timed: [Timed]) -> [Event] { timed.map(each => each.event) }
