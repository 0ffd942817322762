import ./recording { Recording }

// A text file, or one track of a MIDI file. Sources with the same `file_number` are tracks of one
// file.
pub data Source { name: Text, file_number: Size, recording: Recording }

// One file's sources. If there are several, each has its track's number in its name.
pub fn tracks_of(file_name: Str, file_number: Size, take tracks: List<Recording>) -> List<Source> {
  has_several = tracks.size > 1
  var sources = List<Source>()
  for at, recorded in take tracks {
    name = if has_several { "{file_name}#{at + 1}" } else { "{file_name}" }
    sources.push(Source { name, file_number, recording: recorded })
  }

  sources
}
