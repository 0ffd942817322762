// Makes the command's two outputs from one pass over the merged turns.
import ./listing { Listing }
import ./merger { Merger }
import ./midi { Channel }
import ./source { Source }
import ./stream_writer { Format, StreamWriter }

pub data Outputs { stream: List<u8>, list: Text }

// Every channel message goes out on `onto`, if that is given.
pub fn merge(take sources: List<Source>, format: Format, onto: Channel? = none) -> Outputs {
  var writer = StreamWriter.new(format), list = Listing.new(sources)
  var turns = Merger.new(sources, onto)
  while turns.next() is some(turn) {
    invariant writer.is_in_sysex() == turns.timeline.is_in_sysex()

    writer.add(turn)
    list.add(turn)
  }

  Outputs { stream: writer.finish(), list: list.text }
}
