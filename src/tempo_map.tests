fn map_of(division: Division, changes: [(Tick, Tempo)]) -> TempoMap {
  TempoMap.new(division, changes.map(((tick, tempo)) => TempoChange { tick, tempo }))
}

test "a quarter note starts at 500 ms, and a time is rounded up to a microsecond" {
  map = map_of(:per_quarter(96), [])
  expect map.time_at(0) == 0
  expect map.time_at(1) == 5.209
  expect map.time_at(3) == 15.625
  expect map.time_at(96_000_000_000) == 500_000_000_000
}

test "a change holds from its tick, wherever the file gives it, and at equal ticks the last wins" {
  map = map_of(:per_quarter(1), [(2, 7000), (1, 9000), (2, 3000), (1, 1000)])
  expect map.time_at(1) == 500
  expect map.time_at(2) == 501
  expect map.time_at(4) == 507
}

test "nothing is rounded at a change" {
  expect map_of(:per_quarter(3), [(0, 1), (1, 1), (2, 1)]).time_at(3) == 0.001
}

test "SMPTE timing ignores tempo" {
  changes: List<(Tick, Tempo)> = [(0, 1), (1, 9)]
  expect map_of(:per_frame(:film, 1), changes).time_at(1) == 41.667
  expect map_of(:per_frame(:pal, 40), changes).time_at(7) == 7
  expect map_of(:per_frame(:drop_frame, 80), changes).time_at(80) == 33.367
  expect map_of(:per_frame(:drop_frame, 80), changes).time_at(80 * 30_000) == 1_001_000
  expect map_of(:per_frame(:non_drop, 255), changes).time_at(255 * 30) == 1000
}

test "a time is given whenever it can be held, though the sum behind it is far larger" {
  map = map_of(:per_quarter(0x4000), [(0, 0x80_0000)])
  expect map.time_at((1 << 54) - 1) == 9223372036854775.296
  expect map.time_at(1 << 54) is none
  expect map.time_at(Int.max_value()) is none
}

type EarlyTick = Int where 0 <= it <= 12

test "each time is the sum of the ticks before it" (
  ticks: TicksPerBeat,
  changes: List<(EarlyTick, Tempo)>,
) {
  map = map_of(:per_quarter(ticks), changes.map(((tick, tempo)) => (Tick(tick), tempo)))
  var tempo = 500_000, total = 0
  for tick in 0..15 {
    expect map.time_at(tick) == Milliseconds.units(total.ceil_div(ticks))
    for change in changes {
      if change.0 == tick { tempo = change.1 }
    }

    total += tempo
  }
}
