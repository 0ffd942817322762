part of tempo_map

// The spans start at tick 0, are in order, and each starts at the time that the one before ends.
spec fn is_chain(spans: [Span]) -> Bool {
  spans.size > 0 and spans[0].tick == 0 and spans[0].elapsed == 0 and every at in 1..spans.size {
    spans[at - 1].tick <= spans[at].tick
      and spans[at].elapsed
        == spans[at - 1].elapsed + (spans[at].tick - spans[at - 1].tick) * spans[at - 1].tempo
  }
}

// The tempo of the last span that has begun by `tick`.
spec fn tempo_at(spans: [Span], tick: Int) -> Int {
  last = spans.last() else return 0
  if last.tick <= tick { last.tempo } else { tempo_at(spans[..spans.size - 1], tick) }
}

// In microseconds multiplied by the ticks in a beat.
spec fn sum_of_ticks(spans: [Span], count: Int) -> Int {
  if count <= 0 { 0 } else { sum_of_ticks(spans, count - 1) + tempo_at(spans, count - 1) }
}

proof fn finds_tempo(spans: [Span], at: Int, tick: Int) {
  require 0 <= at < spans.size, spans[at].tick <= tick
  require every later in at + 1..spans.size { tick < spans[later].tick }
  claim tempo_at(spans, tick) == spans[at].tempo

  if at < spans.size - 1 { finds_tempo(spans[..spans.size - 1], at, tick) }
}

proof fn adds_up(spans: [Span], at: Int, tick: Int) {
  require is_chain(spans), 0 <= at < spans.size, spans[at].tick <= tick
  require at == spans.size - 1 or tick <= spans[at + 1].tick
  claim sum_of_ticks(spans, tick) == spans[at].elapsed + (tick - spans[at].tick) * spans[at].tempo
  decreases at + tick

  if tick > spans[at].tick {
    finds_tempo(spans, at, tick - 1)
    adds_up(spans, at, tick - 1)
  } else if at > 0 {
    adds_up(spans, at - 1, tick)
  }
}
