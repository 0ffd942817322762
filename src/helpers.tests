import codec
import random { Rng }
import ./midi { Channel }
import ./midi_file
import ./outputs
import ./recording { Recording }
import ./source { Source }

pub fn pick(edit rng: Rng, choices: [Int]) -> Int { choices[rng.below(choices.size)] }

pub fn recording_of(text: Str) -> Recording {
  var reader = recording.Reader.new()
  for line in text.lines() { reader.add_line(line) }
  reader.finish()
}

// Each text is a file of its own.
pub fn sources_of(texts: [Str], names: [Str] = ["a", "b", "c", "d"]) -> List<Source> {
  List.filled_by(texts.size, at => Source {
    name: names[at],
    file_number: at,
    recording: recording_of(texts[at]),
  })
}

// Merges sources that are given as text, and returns the stream as text.
pub fn merged(texts: [Str], onto: Channel? = none) -> Text {
  outputs.merge(sources_of(texts), :timed, onto).stream.utf8_lossy()
}

// The same for MIDI files.
pub fn merged_files(files: [List<u8>], onto: Channel? = none) -> Text {
  var sources = List<Source>()
  for number, file in files {
    sources.append(source.tracks_of("take", number, midi_file.read(file)))
  }

  outputs.merge(sources, :timed, onto).stream.utf8_lossy()
}

// The bytes that these digits spell. Spaces and line ends are only for the eye.
pub fn hex(digits: Str) -> List<u8> {
  codec.from_hex(digits.words().list().join("")) else panic("expected pairs of hex digits")
}

pub fn chunk(kind: Str, contents: [u8]) -> List<u8> {
  concat([kind, u32(contents.size).be_bytes(), contents])
}

// A MIDI file with these digits in its header, and these in each track.
pub fn file_with(header: Str, tracks: [Str]) -> List<u8> {
  chunk("MThd", hex(header)) + tracks.flat_map(events => chunk("MTrk", hex(events)))
}

// The same, with End of Track added to each track.
pub fn whole_file(header: Str, tracks: [Str]) -> List<u8> {
  ended = tracks.map(events => "{events} 00FF2F00")
  file_with(header, ended.map(events => events[..]))
}
