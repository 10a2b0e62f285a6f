// Follows the mounts' logs as they grow. Each is the file NAME.log in the night's folder.
import io
import ./night { Night }

// This much of what was read is compared with the file, to notice if it was rewritten in place.
const tail_size = 128

// How far one log has been read.
type Bookmark {
  stat: io.Stat? = none,
  offset: Size = 0,
  tail: List<u8> = [],
  unfinished_line: List<u8> = [],
}

// `errors` says, for each mount, why its log couldn't be read at the latest try.
pub type Feed {
  pub readonly folder: Path,
  bookmarks: List<Bookmark>,
  pub readonly errors: List<Text?>,
}

pub fn Feed.new(folder: Path, night: Night) -> Feed {
  count = night.telescopes.size
  Feed {
    folder,
    bookmarks: List.filled(count, Bookmark {}),
    errors: List<Text?>.filled(count, none),
  }
}

// Adds every line that's new to the night. One log's failure doesn't hold up the others.
pub fn Feed.poll(edit self, edit night: Night) {
  for mount, edit bookmark in @bookmarks {
    @errors[mount] = none
    path: Path = "{@folder}/{night.telescopes[mount].mount.name}.log"
    bookmark.read_on(path, edit night, mount) catch e { @errors[mount] = "{e.unquoted()}" }
  }

  night.refresh()
}

// Once nothing more will be written, a last line counts even without its line break.
pub fn Feed.finish(edit self, edit night: Night) {
  for mount, edit bookmark in @bookmarks {
    line = replace(edit bookmark.unfinished_line, [])
    if not line.is_empty() { night.add_line(mount, line) }
  }

  night.refresh()
}

fn Bookmark.read_on(edit self, path: Path, edit night: Night, mount: Size) {
  stat = io.stat(path) else {
    // A mount that isn't used tonight has no log.
    if @stat is none { return }
    fail io.error(path, :missing)
  }

  if stat.kind is not :file { fail io.error(path, :not_file) }
  if @stat == stat { return }

  file = io.open(path)
  opened = file.stat()
  if @offset > 0 and not @is_continued_by(file, opened) {
    night.clear_log(mount)
    self = Bookmark {}
  }

  file.read_with(at: @offset, chunk => @add_chunk(chunk, edit night, mount))
  @stat = opened
}

fn Bookmark.is_continued_by(self, file: io.File, stat: io.Stat) -> Bool {
  if @stat is some(earlier) and not earlier.is_same_file(stat) { return false }
  file.read_exact(@offset - @tail.size, @tail.size) is some(found) and found == @tail
}

fn Bookmark.add_chunk(edit self, chunk: [u8], edit night: Night, mount: Size) {
  @offset += chunk.size
  @tail = concat([@tail, chunk.last_items(tail_size)]).last_items(tail_size)

  var rest = chunk
  while rest.cut('\n') is (line, some(after)) {
    @unfinished_line.extend(line)
    night.add_line(mount, @unfinished_line)
    @unfinished_line.clear()
    rest = after
  }

  @unfinished_line.extend(rest)
}
