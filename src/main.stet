import cli
import file_changes { Snapshot }
import io
import system
import ./failure { Failure }
import ./midi_file
import ./out_file { OutFile }
import ./outputs
import ./recording { BadLine, Recording }
import ./refusal { Refusal }
import ./source { Source }
import ./stream_writer { Format }

// Merges timed MIDI byte streams into one, and prints its notes and parameter changes. Each line of
// a stream has a time in milliseconds and the bytes that arrive then, as in "12.5: 90 3C 64". A
// source may also be a Standard MIDI File.
data Options {
  sources: Sources,
  out: cli.File,  // write the merged stream to FILE, as a MIDI file if that ends in .mid or .midi
  force: Bool,  // replace FILE even if it isn't empty
  raw: Bool,  // write the stream as bare MIDI bytes, with no times
  channel: ChannelNumber?,  // send every channel message out on channel N
}

Options is cli.Cli {
  sources as "SOURCE", out as "-o --out FILE", channel as "--channel N"
}

type Sources = List<cli.File> where it.size > 0

// People count channels from 1, and a status byte counts them from 0.
type ChannelNumber = Int where 1 <= it <= 16

claim never uses files except [
  files.read,
  io.save_or_print,
  io.save_new,
  Snapshot.replace_if_unchanged,
]

claim never uses io.save_or_print except [run]
claim never uses io.save_new except [run]
claim never uses Snapshot.replace_if_unchanged except [run]

spec fn may_write(path: Path, options: Options) -> Bool {
  path == options.out.path()
    and (every source in options.sources { out_file.is_checked(source, options.out) })
    and (options.force or out_file.has_nothing_to_lose(path))
}

// Returns one recording for a text source, or one for each track of a MIDI file.
fn read_tracks(file: cli.File) -> List<Recording> {
  read_recordings(io.reader(file.path())) catch e {
    fail Failure.bad_input(match e {
      BadLine(bad) => "{file}: line {bad.line}: {bad.mistake.message}"
      Refusal(refused) => "{file}: offset {refused.offset}: {refused.reason.message}"
      io.Error(cause) => "{file}: {cause.reason}"
    })
  }
}

// The source may be a pipe, so its start is looked at without being used up.
fn read_recordings(take input: io.Reader) -> List<Recording> {
  _ = input.fill(midi_file.signature.size)
  if input.buffered().starts_with(midi_file.signature) { return midi_file.read(input.read_all()) }

  var reader = recording.Reader.new()
  input.each_line(line => reader.add_line(line))
  [reader.finish()]
}

// Files are numbered by position, so one that is named twice counts as two.
fn read_sources(files: [cli.File]) -> List<Source> {
  var sources = List<Source>()
  for number, file in files {
    sources.append(source.tracks_of(file.text(), number, read_tracks(file)))
  }

  sources
}

fn output_format(options: Options) -> Format {
  name = options.out.text().lower_ascii()
  if not name.ends_with(".mid") and not name.ends_with(".midi") {
    return if options.raw { :raw } else { :timed }
  }

  if options.raw {
    fail Failure.bad_input("{options.out}: --raw can't write a MIDI file")
  }

  :midi_file
}

// Returns true if there was any damage.
fn report_damage(sources: [Source]) -> Bool {
  for each in sources {
    name = system.unquoted_line(each.name)
    for warning in each.recording.warnings {
      Log.line("midimerge: {name}: {warning.place.description()}: {warning.cause.description()}")
    }
  }

  sources.any(each => not each.recording.warnings.is_empty())
}

// The list mustn't follow the stream, since a receiver would play its text as data bytes.
fn print_list(list: Str, is_stdout_taken: Bool) {
  if not is_stdout_taken {
    io.with_stdout(add => add(list)) catch e { fail incomplete_list("{e}") }
  } else if Stderr.write(list) is :failed(cause) {
    fail incomplete_list("{cause}")
  }
}

fn incomplete_list(cause: LogLine) -> Failure {
  :write_failed("the stream was written, but the list is incomplete: {cause}")
}

fn run(options: Options) -> u8 {
  // Only --out is written, and only after each source was found to be a different file. Without
  // --force, it was also found to have nothing to lose.
  claim before io.save_or_print(out, _) { out is some(path) and may_write(path, options) }
  claim before io.save_new(path, _, _) { may_write(path, options) }
  claim before Snapshot.replace_if_unchanged(_, path, _, _) { may_write(path, options) }

  format = output_format(options)
  sources = read_sources(options.sources)
  out = OutFile { file: options.out, force: options.force }
  out.check(options.sources)
  is_stdout_taken = out.is_stdout()
  is_damaged = report_damage(sources)

  onto = options.channel.map(number => u8(number - 1))
  merged = outputs.merge(sources, format, onto) catch too_long {
    fail Failure.bad_input("{options.out}: {too_long.message()}")
  }

  out.write(merged.stream)
  print_list(merged.list, is_stdout_taken)
  if is_damaged { 1 } else { 0 }
}

fn main() -> u8 {
  options = cli.read<Options>("midimerge") catch e { return cli.report(e) }
  run(options) catch failure {
    match failure {
      :bad_input(message) => io.report(2, "midimerge: {message}")
      :write_failed(message) => io.report(3, "midimerge: {message}")
    }
  }
}
