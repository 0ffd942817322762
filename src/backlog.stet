// One source's events that are waiting for the output. They leave in order, except that a clock may
// pass ordinary messages. A clock here is any real-time byte but System Reset.
import ./midi { Event }
import ./recording { Timed }

// `behind` starts at the first event that a clock mustn't pass, so finding that takes no search.
pub type Backlog { ahead: Deque<Timed> = Deque(), behind: Deque<Timed> = Deque() }

pub fn Backlog.new() -> Backlog { Backlog {} }

// Whether the event may pass all that is waiting here, and go into another source's SysEx.
pub fn Backlog.lets_pass(self, event: Event) -> Bool { can_interrupt(event) and @behind.is_empty() }

pub fn Backlog.push(edit self, timed: Timed) {
  if @behind.is_empty() and not is_barrier(timed.event) {
    @ahead.push_back(timed)
  } else {
    @behind.push_back(timed)
  }
}

pub fn Backlog.first(self) -> Timed? { @ahead.first() else @behind.first() }

pub fn Backlog.pop(edit self) -> Timed? { @ahead.pop_front() else @pop_barrier() }

// Returns a clock that had to wait, and now has only ordinary messages ahead of it.
pub fn Backlog.free_clock(self) -> Timed? {
  barrier = try @behind.first()
  if can_interrupt(barrier.event) { barrier } else { none }
}

pub fn Backlog.pop_free_clock(edit self) -> Timed? {
  if @free_clock() is none { none } else { @pop_barrier() }
}

fn Backlog.pop_barrier(edit self) -> Timed? {
  barrier = try @behind.pop_front()
  while @behind.first() is some(next) and not is_barrier(next.event) {
    @ahead.push_back(next)
    @behind.pop_front()
  }

  barrier
}

// A reset is a real-time byte, but it would wipe out the SysEx that it interrupted.
fn can_interrupt(event: Event) -> Bool { event is :real_time(byte) and byte != midi.system_reset }

// A Continue that overtook its Song Position would play from the wrong place. Once one real-time
// byte waits, the later ones have to wait too, to stay in order.
fn is_barrier(event: Event) -> Bool { event.is_cue() or event is :real_time(_) }
