// Turns a MIDI file's ticks into times.
part proofs/tempo_map

import ./stream_text { Milliseconds }

pub type Tick = Int where it >= 0

// Microseconds in a quarter note.
pub type Tempo = Int where 1 <= it <= 0xFF_FFFF

pub data TempoChange { tick: Tick, tempo: Tempo }

const opening_tempo: Tempo = 500_000

pub type TicksPerBeat = Int where 1 <= it <= 0x7FFF
pub type TicksPerFrame = Int where 1 <= it <= 0xFF

// How a file's header says to count time.
pub type Division = per_quarter(TicksPerBeat) | per_frame(FrameRate, TicksPerFrame)

// So many frames take so many microseconds.
pub table FrameRate | code: Int | frames: Int | microseconds: Tempo {
  film              | 24        | 24          | 1_000_000
  pal               | 25        | 25          | 1_000_000
  drop_frame        | 29        | 30          | 1_001_000
  non_drop          | 30        | 30          | 1_000_000
}

// From `tick` on, a beat lasts for `tempo`. `elapsed` is the time until then, in microseconds
// multiplied by the ticks in a beat, so that it's exact.
data Span { tick: Tick, tempo: Tempo, elapsed: i128 }

// A beat is a quarter note, or with SMPTE timing about a second of frames.
pub type TempoMap { ticks_per_beat: TicksPerBeat, spans: List<Span> }
  claim is_chain(@spans)

// `changes` has every track's, in the order that the file gives them.
pub fn TempoMap.new(division: Division, changes: [TempoChange]) -> TempoMap {
  match division {
    // The sort is stable, so at equal ticks the last in the file wins.
    :per_quarter(ticks) => TempoMap {
      ticks_per_beat: ticks,
      spans: spans_of(opening_tempo, changes.sorted_by(change => change.tick)),
    }
    :per_frame(rate, ticks) => TempoMap {
      ticks_per_beat: rate.frames * ticks,
      spans: spans_of(rate.microseconds, []),
    }
  }
}

// Rounds up to a microsecond. Returns none if the time is too late to hold.
pub fn TempoMap.time_at(self, tick: Tick) -> Milliseconds? {
  // The time is the sum of all the ticks before, each at its own tempo, and is rounded just once.
  spec exact = sum_of_ticks(@spans, tick)
  claim if result is some(time) {
    (time.units - 1) * @ticks_per_beat < exact <= time.units * @ticks_per_beat
  } else {
    exact > Int.max_value() * @ticks_per_beat
  }

  at = @spans.partition_point(each => each.tick <= tick) - 1
  proof adds_up(@spans, at, tick)
  span = @spans[at]
  microseconds = (span.elapsed_at(tick) + @ticks_per_beat - 1) / @ticks_per_beat
  Milliseconds.units(try Int.of(microseconds))
}

fn spans_of(opening: Tempo, changes: [TempoChange]) -> List<Span> {
  proved require every at in 1..changes.size { changes[at - 1].tick <= changes[at].tick }
  claim is_chain(result) and result[0].tempo == opening and result.size == changes.size + 1
  claim every at, change in changes {
    result[at + 1].tick == change.tick and result[at + 1].tempo == change.tempo
  }

  var spans: List<Span> = [Span { tick: 0, tempo: opening, elapsed: 0 }]
  for change in changes {
    elapsed = spans[spans.size - 1].elapsed_at(change.tick)
    spans.push(Span { tick: change.tick, tempo: change.tempo, elapsed })
  }

  spans
}

fn Span.elapsed_at(self, tick: Tick) -> i128 { @elapsed + i128(tick - @tick) * @tempo }
