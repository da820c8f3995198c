// Reads the input from a file or from standard input.
import io
import ./intake { Intake }
import ./names { Hasher }
import ./reading { piece_bytes }

pub fn read(path: Path?, hasher: Hasher, _workers: Size) -> List<Intake> {
  [read_in_order(io.reader_or_stdin(path), hasher)]
}

fn read_in_order(take source: io.Reader, hasher: Hasher) -> Intake {
  (all, _) = reading.read(hasher, none, piece_bytes, (edit into) => {
    var size: Size = 0
    while size < into.size and source.fill(1) > 0 {
      count = min(source.buffered().size, into.size - size)
      into[size..size + count].copy_from(source.buffered()[..count])
      source.skip(count)
      size += count
    }

    size
  })

  all
}
