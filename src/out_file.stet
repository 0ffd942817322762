// Writes --out without replacing a file that has anything in it.
import file_changes
import io

pub data NotEmpty {}

pub fn stdout() -> Path { "/dev/stdout" }

// A link to a standard stream, as /dev/stdout itself is, is written as that stream. But the file
// that a stream leads to would be replaced if it were given by its own name.
fn links_to(path: Path, stream: Path) -> Bool {
  io.is_same_file(stream, path) and io.stat_no_follow(path)?.kind == :link
}

pub fn refuse_to_replace(path: Path) {
  found = io.stat(path) else return
  if found.kind is :file and found.size > 0 and not links_to(path, stdout()) { fail NotEmpty {} }
}

// Call this after `refuse_to_replace`. It looks again as it saves, since another run or a recorder
// may have filled the file since.
pub fn write(path: Path, contents: [u8]) {
  if io.stat(path)?.kind is none | some(:file) {
    if links_to(path, stdout()) { return io.with_stdout(add => add(contents)) }
    if not links_to(path, "/dev/stderr") and save_if_empty(path, contents) { return }
  }

  io.save_or_print(path, add => add(contents))
}

// Returns false, with nothing written, for a descriptor such as /dev/fd/3, which can't be saved to.
fn save_if_empty(path: Path, contents: [u8]) -> Bool {
  {
    if io.stat_no_follow(path) is none {
      io.save_new(path, contents)
    } else {
      file_changes.snapshot(path, max_bytes: 0).replace_if_unchanged(path, contents)
    }
  } catch e {
    match e.reason {
      :exists | :too_large | :changed => fail NotEmpty {}
      :invalid => return false
      else => fail e
    }
  }

  true
}

// Whether the path was found to be no file with anything in it, or a link to standard output.
pub spec fn has_nothing_to_lose(path: Path) -> Bool {
  is_empty = any io.stat(seen) returned found {
    seen == path and not (found is some(stat) and stat.kind is :file and stat.size > 0)
  }

  is_link = any io.stat_no_follow(seen) returned found { seen == path and found?.kind == :link }
  is_stdout = any io.is_same_file(first, second) returned is_same {
    is_same and first == stdout() and second == path
  }

  is_empty or (is_link and is_stdout)
}
