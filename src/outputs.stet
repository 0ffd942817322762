// Makes the command's two outputs from one pass over the merged turns.
import ./listing { Listing }
import ./merger { Merger }
import ./midi { Channel }
import ./recording { Recording }
import ./stream_writer { Format, StreamWriter }

pub data Outputs { stream: List<u8>, list: Text }

// For each recording, `files` has the number of its file, and `names` its name. Every channel
// message goes out on `onto`, if that is given.
pub fn merge(
  recordings: [Recording],
  files: [Size],
  names: [Text],
  format: Format,
  onto: Channel? = none,
) -> Outputs {
  var turns = Merger.new(recordings, files, onto)
  var writer = StreamWriter.new(format), list = Listing.new(names)
  while turns.next() is some(turn) {
    invariant writer.is_in_sysex() == turns.timeline.is_in_sysex()

    writer.add(turn)
    list.add(turn)
  }

  Outputs { stream: writer.finish(), list: list.text }
}
