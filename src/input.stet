// Reads the input from a file or from standard input. A large file is read in parts, on all cores.
import cores
import io
import ./intake { Intake }
import ./names { Hasher }
import ./reading { NotUtf8, piece_bytes }
import ./rows { Columns }
import ./sheet { BadInput }

const min_part_bytes = 1 << 20

// Tests ask for smaller parts.
pub fn read(
  path: Path?,
  hasher: Hasher,
  workers: Size,
  min_part_size: Size = min_part_bytes,
) -> List<Intake> {
  require min_part_size > 0

  file = open_if_regular(path) else return [read_in_order(io.reader_or_stdin(path), hasher)]
  size = file.size()
  part_count = min(workers, size / min_part_size)
  if part_count > 1 and read_in_parts(file, size, hasher, part_count) is some(intakes) {
    return intakes
  }

  [read_in_order(file.into_reader(), hasher)]
}

// Whatever is wrong with a path is left for the reader to report.
fn open_if_regular(path: Path?) -> io.File? {
  name = path else return io.open_stdin()
  details = try (io.stat(name) catch _ { none })
  if details.kind == :file { io.open(name) } else { none }
}

// Each part starts after a line break. If that's inside a quoted cell, the part before it is left
// with an open quote. So this returns none if any part is refused, and the caller starts again in
// order, which also gives a bad row its right line.
fn read_in_parts(file: io.File, size: Size, hasher: Hasher, part_count: Size) -> List<Intake>? {
  var bounds = List.filled_by(part_count, part => line_start(file, size * part / part_count, size))
  bounds.push(size)
  {
    (_, columns) = read_part(file, 0, bounds[0], hasher, none)
    cores.map(List.filled_by(part_count, part => part), part => {
      read_part(file, bounds[part], bounds[part + 1], hasher, columns).0
    })
  } catch failure {
    match failure {
      io.Error(e) => fail e
      NotUtf8(_) | BadInput(_) => none
    }
  }
}

// Returns where the first line after `at` starts, or `size` if there's none.
fn line_start(file: io.File, at: Size, size: Size) -> Size {
  var bytes = [u8(0); 4096]
  for start in at..size by bytes.size {
    count = file.read_at(start, edit bytes[..min(bytes.size, size - start)])
    if bytes[..count].find('\n') is some(line_end) { return start + line_end + 1 }
  }

  size
}

fn read_part(
  file: io.File,
  start: Size,
  end: Size,
  hasher: Hasher,
  columns: Columns?,
) -> (Intake, Columns) {
  var at = start
  reading.read(hasher, columns, piece_bytes, (edit into) => {
    count = min(into.size, end - at)
    if file.read_at(at, edit into[..count]) < count { fail file.error(:busy) }  // It has shrunk.
    at += count
    count
  })
}

fn read_in_order(take source: io.Reader, hasher: Hasher) -> Intake {
  (all, _) = reading.read(hasher, none, piece_bytes, (edit into) => {
    var size: Size = 0
    while size < into.size and source.fill(1) > 0 {
      count = min(source.buffered().size, into.size - size)
      into[size..size + count].copy_from(source.buffered()[..count])
      source.skip(count)
      size += count
    }

    size
  })

  all
}
