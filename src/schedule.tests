// When each source's events are due, worked out slowly from README.md and NOTES.md with none of the
// program's code, and what a receiver of the merged stream got for each.
import ./midi { Channel }
import ./model { Habits, Heard }
import ./timed_lines

// `meant` is what a receiver would have heard from that source alone. With `--channel`, its status
// is moved, but it still means what it did on the channel that it came on.
pub data Due { time: Int, source: Int, meant: Heard }

fn is_clock(event: Due) -> Bool { event.meant.bytes[0] is 0xF8 | 0xF9 | 0xFD | 0xFE }
fn is_transport(event: Due) -> Bool { event.meant.bytes[0] is 0xFA..=0xFC }
fn holds_clocks(event: Due) -> Bool { event.meant.bytes[0] is 0xF2 | 0xF3 | 0xFA..=0xFC | 0xFF }

// The source as it would be if each SysEx that lacks its F7 had one straight after its last data
// byte, or after its F0 if it has no data.
pub fn with_every_f7(source: Str) -> Text {
  arrivals = timed_lines.parse(source).flat_map(line => line.bytes.map(byte => (line.time, byte)))
  var text = "", status = 0
  for at, (time, byte) in arrivals {
    text.add("{time}: {byte.hex(2)}\n")
    if byte >= 0xF8 { continue }
    if byte >= 0x80 { status = byte }
    next = arrivals[at + 1..].first_where(((_, later)) => later < 0xF8)
    if status == 0xF0 and next is not some((_, 0..=0x7F | 0xF7)) { text.add("{time}: F7\n") }
  }

  text
}

// Finds what may go next among the waiting events, which are in the order that they arrived.
fn find_next(waiting: [Due], sysex_source: Int?) -> Int? {
  holder = sysex_source else return if waiting.is_empty() { none } else { 0 }
  if waiting.find_where(event => event.source == holder) is some(at) { return at }
  var held = Set<Int>(), seen = Set<Int>()
  for at, event in waiting {
    if is_transport(event) and not seen.has(event.source) { return at }
    seen.add(event.source)
    if holds_clocks(event) { held.add(event.source) }
    if is_clock(event) and not held.has(event.source) { return at }
  }

  none
}

pub fn moved(heard: Heard, onto: Channel?) -> Heard {
  status = heard.bytes[0]
  if onto is some(channel) and status is 0x80..=0xEF {
    Heard { ..heard, bytes: [status / 16 * 16 + channel] + heard.bytes[1..] }
  } else {
    heard
  }
}

fn schedule(sources: [Text], files: [Int], habits: Habits, onto: Channel?) -> List<Due> {
  var arrivals = List<Due>()
  for source, text in sources {
    for meant in model.hear(with_every_f7(text), habits) {
      arrivals.push(Due { time: meant.time, source, meant })
    }
  }

  var waiting = List<Due>(), sent = List<Due>(), sysex_source: Int? = none
  for arrival in arrivals.sorted_by(each => each.time) {
    waiting.push(arrival)
    while find_next(waiting, sysex_source) is some(at) {
      event = waiting.remove(at)
      if event.meant.bytes == [0xF0] { sysex_source = event.source }
      if event.meant.bytes == [0xF7] { sysex_source = none }
      sent.push(Due { ..event, time: arrival.time })
    }
  }

  if not waiting.is_empty() { panic("an event is never due") }
  for track in 0..files.size { share_with(track, files, habits, edit sent) }
  sent.map(due => Due { ..due, meant: moved(due.meant, onto) })
}

// What the event chooses, if anything: its status, and whether it's a bank select.
fn choice(event: Heard) -> (Int, Bool)? {
  match event.controller() {
    some(0 | 32) => (event.bytes[0], true)
    some(98..=101) => (event.bytes[0], false)
    else => none
  }
}

// Gives the track's events the meaning that they have among all that counts as its own.
fn share_with(track: Int, files: [Int], habits: Habits, edit sent: [Due]) {
  var counted = List<Int>(), text = "", made = Set<(Int, Bool)>()
  for at, due in sent {
    chosen = choice(due.meant)
    if due.source == track {
      if chosen is some(own) { made.add(own) }
    } else if files[due.source] != files[track] or made.has(chosen else continue) {
      continue
    }

    counted.push(at)
    text.add("0: {due.meant.bytes.map(byte => byte.hex(2)).join(" ")}\n")
  }

  for at, heard in model.hear(text, habits) {
    edit due = sent[counted[at]]
    if due.source == track {
      due.meant = Heard { ..due.meant, context: heard.context, deselects: heard.deselects }
    }
  }
}

// `added` is what the merged stream has just ahead of the event. That is for the event's sake,
// unless it `follows_deselection` by some source, on its channel.
pub data Delivery { due: Due, added: List<Heard>, got: Heard, follows_deselection: Bool }

// Whether the merger may put `heard` ahead of the event that is due.
fn may_add(heard: Heard, meant: Heard) -> Bool {
  heard.is_selection()
    or (heard.controller() == 6 and meant.controller() == 38)
    or (heard.controller() is some(0 | 32) and meant.is_program())
}

// Pairs each event that is due, apart from selections, with the next one in the merged stream.
// A source means its own resets to be obeyed, whatever the real receiver does. Each SysEx from one
// of the `bank_resetters` resets the receiver's banks. If the sources are tracks, `files` says
// which file each is in.
pub fn deliveries(
  sources: [Text],
  stream: Str,
  habits: Habits,
  bank_resetters: [Int] = [],
  onto: Channel? = none,
  files: [Int] = [],
) -> List<Delivery> {
  all_due = schedule(sources, files, Habits { clears_lsb: habits.clears_lsb }, onto)
  sysex_ends = all_due.filter(due => due.meant.bytes == [0xF7])
  bank_resets = sysex_ends.map(end => bank_resetters.has(end.source))
  var heard = Deque.of(model.hear(stream, habits, bank_resets))
  var found = List<Delivery>()
  var deselected = Set<Int>()
  for due in all_due {
    if due.meant.deselects { deselected.add(due.meant.bytes[0]) }
    if due.meant.is_selection() { continue }
    var added = List<Heard>()
    while heard.first() is some(next) and may_add(next, due.meant) {
      added.push(next)
      heard.pop_front()
    }

    got = heard.pop_front() else panic("an event was lost")
    found.push(Delivery { due, added, got, follows_deselection: deselected.has(got.bytes[0]) })
    deselected.clear()
  }

  if not heard.all(extra => extra.is_selection()) { panic("an event was made up") }
  found
}
