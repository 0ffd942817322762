// Merges the recordings, a turn at a time. The timeline picks each event, and the router adds what
// it needs to keep its meaning.
import ./gate { Arrival }
import ./midi { Event }
import ./parameters { Selection }
import ./recording { Recording }
import ./router { Router }
import ./stream_text { Milliseconds }
import ./timeline { Timeline }

// What went out for one source's event. `time` is after the arrival if it waited for a SysEx.
// `selection` is the source's own, after a control change.
pub data Turn { time: Milliseconds, arrival: Arrival, events: List<Event>, selection: Selection? }

pub type Merger { timeline: Timeline, routes: Router }

pub fn Merger.new(recordings: [Recording]) -> Merger {
  Merger { timeline: Timeline.new(recordings), routes: Router.new(recordings.size) }
}

pub fn Merger.next(edit self) -> Turn? {
  arrival = try @timeline.next()
  events = @routes.route(arrival.source, arrival.event)
  selection = @routes.selection_for(arrival.source, arrival.event)
  Turn { time: @timeline.time, arrival, events, selection }
}
