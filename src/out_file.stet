// Guards and writes --out. It's never a source, and without --force it's never a file that has
// anything in it.
import cli
import file_changes
import io
import ./failure { Failure }

pub data OutFile { file: cli.File, force: Bool }

pub fn OutFile.check(self, sources: [cli.File]) {
  {
    for source in sources { @refuse_if_same_as(source) }
    if not @force and would_lose_data(@file.path()) { fail @needs_force() }
  } catch io.Error(cause) {
    fail failed_check(cause)
  }
}

pub fn OutFile.is_stdout(self) -> Bool {
  io.is_same_file(stdout(), @file.path()) catch cause { fail failed_check(cause) }
}

// Call this after `check`.
pub fn OutFile.write(self, stream: [u8]) {
  {
    if @force {
      io.save_or_print(@file.path(), add => add(stream))
    } else {
      @write_without_replacing(stream)
    }
  } catch io.Error(cause) {
    fail Failure.write_failed("can't write the merged stream: {cause}")
  }
}

fn OutFile.refuse_if_same_as(self, source: cli.File) {
  if io.is_same_file(source.path(), @file.path()) {
    fail Failure.bad_input("{source}: a source can't also be --out")
  }
}

// Whether a write would replace a file that has anything in it.
fn would_lose_data(path: Path) -> Bool {
  found = io.stat(path) else return false
  found.kind is :file and found.size > 0 and not links_to(path, stdout())
}

fn OutFile.write_without_replacing(self, stream: [u8]) {
  path = @file.path()
  if io.stat(path)?.kind is none | some(:file) {
    if links_to(path, stdout()) { return io.with_stdout(add => add(stream)) }

    // Standard error's file was empty at `check`, but may have this run's own reports of damage by
    // now. `save_if_empty` would refuse it for those, and the stream should just follow them.
    if not links_to(path, "/dev/stderr") and @save_if_empty(stream) { return }
  }

  io.save_or_print(path, add => add(stream))
}

// Looks again as it saves, since another run or a recorder may have filled the file after `check`.
// Returns false, with nothing written, for a descriptor such as /dev/fd/3, which can't be saved to.
fn OutFile.save_if_empty(self, stream: [u8]) -> Bool {
  path = @file.path()
  {
    if io.stat_no_follow(path) is none {
      io.save_new(path, stream)
    } else {
      file_changes.snapshot(path, max_bytes: 0).replace_if_unchanged(path, stream)
    }
  } catch e {
    match e.reason {
      :exists | :too_large | :changed => fail @needs_force()
      :invalid => return false
      else => fail e
    }
  }

  true
}

fn OutFile.needs_force(self) -> Failure {
  :bad_input("{@file}: the file isn't empty, so only --force replaces it")
}

fn failed_check(cause: io.Error) -> Failure { :write_failed("can't check --out: {cause}") }

fn stdout() -> Path { "/dev/stdout" }

// A link to a standard stream, as /dev/stdout itself is, is written as that stream. But the file
// that a stream leads to would be replaced if it were given by its own name.
fn links_to(path: Path, stream: Path) -> Bool {
  io.is_same_file(stream, path) and io.stat_no_follow(path)?.kind == :link
}

// Whether the source was found to be a different file from `out`.
pub spec fn is_checked(source: cli.File, out: cli.File) -> Bool {
  any io.is_same_file(first, second) returned is_same {
    not is_same and first == source.path() and second == out.path()
  }
}

// Whether the path was found to be no file with anything in it, or a link to standard output.
pub spec fn has_nothing_to_lose(path: Path) -> Bool {
  is_empty = any io.stat(seen) returned found {
    seen == path and not (found is some(stat) and stat.kind is :file and stat.size > 0)
  }

  is_link = any io.stat_no_follow(seen) returned found { seen == path and found?.kind == :link }
  is_stdout = any io.is_same_file(first, second) returned is_same {
    is_same and first == stdout() and second == path
  }

  is_empty or (is_link and is_stdout)
}
