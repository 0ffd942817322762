// One source's events that are waiting for the output. They leave in order, except that a clock may
// pass ordinary messages. A clock here is any real-time byte but Start, Continue, Stop and System
// Reset.
import ./midi { Event }
import ./order { is_timing, may_interrupt, same_order, timing, unblocked }
import ./recording { Timed }

// `behind` starts at the first event that a clock mustn't pass, so finding that takes no search.
pub type Backlog { ahead: Deque<Timed> = Deque(), behind: Deque<Timed> = Deque() }
  claim every each in @ahead.items() { not is_timing(each.event) }
  claim if @behind.items().first() is some(first) { is_timing(first.event) }

// The oldest comes first.
pub spec fn Backlog.events(self) -> [Timed] {
  claim timing(result) == timing(@behind.items())
  claim timing(result).first() == @behind.items().first()

  @ahead.items() + @behind.items()
}

pub fn Backlog.new() -> Backlog {
  claim result.events().size == 0

  Backlog {}
}

// Whether the event may pass all that is waiting here, and go into another source's SysEx.
pub fn Backlog.lets_pass(self, event: Event) -> Bool {
  claim result == may_interrupt(event, @events())

  @can_interrupt(event) and @behind.is_empty()
}

pub fn Backlog.push(edit self, timed: Timed) {
  claim @events() == (old self).events() + [timed]

  if @behind.is_empty() and not is_barrier(timed.event) {
    @ahead.push_back(timed)
  } else {
    @behind.push_back(timed)
  }
}

pub fn Backlog.first(self) -> Timed? {
  claim result == @events().first()

  @ahead.first() else @behind.first()
}

pub fn Backlog.pop(edit self) -> Timed? {
  claim result == (old self).events().first()
  claim (old self).events() == if result is some(first) { [first] + @events() } else { @events() }

  @ahead.pop_front() else @pop_barrier()
}

// Returns a real-time byte that had to wait, and now has nothing ahead of it that it mustn't pass.
pub fn Backlog.free_byte(self) -> Timed? {
  claim result == unblocked(@events())

  barrier = try @behind.first()
  if @can_interrupt(barrier.event) { barrier } else { none }
}

pub fn Backlog.pop_free_byte(edit self) -> Timed? {
  claim result == unblocked((old self).events())
  claim if result is some(free) {
    same_order([free] + @events(), (old self).events())
  } else {
    @events() == (old self).events()
  }

  if @free_byte() is none { return none }
  proof order.may_pass(@ahead.items(), @behind.items())
  @pop_barrier()
}

fn Backlog.pop_barrier(edit self) -> Timed? {
  claim result == (old @behind).items().first()
  claim @events()
    == if result is none {
      (old self).events()
    } else {
      (old @ahead).items() + (old @behind).items()[1..]
    }

  barrier = try @behind.pop_front()
  while @behind.first() is some(next) and not is_barrier(next.event) {
    invariant @ahead.items() + @behind.items() == (old @ahead).items() + (old @behind).items()[1..]

    @ahead.push_back(next)
    @behind.pop_front()
  }

  barrier
}

// A reset is a real-time byte, but it would wipe out the SysEx that it interrupted. And a Stop that
// passed a note would leave it to sound afterward.
fn Backlog.can_interrupt(self, event: Event) -> Bool {
  :real_time(byte) = event else return false
  if midi.starts_or_stops(byte) { @ahead.is_empty() } else { byte != midi.system_reset }
}

// A Continue that overtook its Song Position would play from the wrong place. Once one real-time
// byte waits, the later ones have to wait too, to stay in order.
fn is_barrier(event: Event) -> Bool { event.is_cue() or event is :real_time(_) }
