import random
import ./helpers { merged }
import ./model { Heard }

test "an omitted status is put back after another source's message" {
  expect merged(["0: 90 3C 64\n2: 3E 64\n3: 40 64", "1: B0 07 50"])
    == "0: 90 3C 64\n1: B0 07 50\n2: 90 3E 64\n3: 40 64\n"
}

test "sources that use the same status share it, and at one time the first named goes first" {
  expect merged(["1: 90 3C 64", "0: 90 30 64\n1: 90 32 64"]) == "0: 90 30 64\n1: 3C 64 32 64\n"
}

test "a source with no status can't borrow another's" {
  expect merged(["0: 90 3C 64", "1: 07 50"]) == "0: 90 3C 64\n"
}

test "messages that arrive a byte at a time don't mix" {
  expect merged(["0: 90\n2: 3C F8\n4: 64", "1: B0\n3: 07\n5: 50"])
    == "2: F8\n4: 90 3C 64\n5: B0 07 50\n"
}

test "a SysEx keeps its pace and lets clocks through, and a note waits for its end" {
  expect merged(["0: F0 7D\n2: 01\n4: 02 F7", "1: 90 3C 64\n3: F8"])
    == "0: F0 7D\n2: 01\n3: F8\n4: 02 F7 90 3C 64\n"
}

test "a SysEx that is never ended doesn't hold up the others for good" {
  expect merged(["0: F0 7D\n2: 01", "1: C0 05"]) == "0: F0 7D\n2: 01 F7 C0 05\n"
}

test "silent sources make an empty stream" { expect merged(["", "5:"]) == "" }

// Compares what one source meant with what the receiver of the merged stream got from it.
fn expect_same_meaning(meant: [Heard], got: [Heard], can_wait: Bool) {
  var at = 0
  for wanted in meant {
    // It was sent again.
    if wanted.coarse is some(coarse) and got[at].meaning == coarse { at += 1 }
    expect got[at].meaning == wanted.meaning
    if wanted.coarse is not none { expect got[at].coarse == wanted.coarse }
    if can_wait { expect got[at].time >= wanted.time } else { expect got[at].time == wanted.time }
    at += 1
  }

  expect at == got.size
}

test "a receiver gets from each source what it would get from that source alone" (
  seed: u64,
  has_sysex: Bool,
) {
  var rng = random.new(seed)
  sources = [0, 1, 2].map(source => model.performance(edit rng, source, has_sysex))
  together = model.hear(merged(sources.map(text => text[..])))
  for source, text in sources {
    alone = model.hear(text)
    got = together.filter(heard => heard.source == source)
    expect_same_meaning(
      alone.filter(heard => not heard.is_clock),
      got.filter(heard => not heard.is_clock),
      has_sysex,
    )

    expect_same_meaning(
      alone.filter(heard => heard.is_clock),
      got.filter(heard => heard.is_clock),
      has_sysex and source == model.resetting_source,
    )
  }
}

test "any bytes at all make a well-formed stream" (sources: [List<(u8, u8)>; 3]) {
  texts = sources.map(arrivals => {
    var text = "", time = 0
    for (pause, byte) in arrivals {
      time += pause % 3
      text.add("{time}: {Int(byte).hex(2)}\n")
    }

    text
  })

  _ = model.hear(merged(texts.map(text => text[..])))
}
