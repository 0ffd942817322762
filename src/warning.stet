// What is reported of a source that is damaged, but can still be merged.
import ./decoder { Damage }
import ./stream_text { Milliseconds, time_text }

pub data Warning { place: Place, cause: Cause }

// Where in its source a byte is. A MIDI file's track has no lines, so there it's known by its time.
pub type Place = line(Size) | time(Milliseconds)

// The decoder finds damaged bytes, and midi_file.stet finds a track that lacks End of Track.
pub type Cause = bytes(Damage) | unended_track

pub fn Place.description(self) -> LogLine {
  match self {
    :line(line) => "line {line}"
    :time(time) => "at {time_text(time)} ms"
  }
}

pub fn Cause.description(self) -> LogLine {
  match self {
    :bytes(damage) => damage.message
    :unended_track => "the track lacks End of Track, so it may be cut short"
  }
}
