// The register's file, which may change while a reconcile waits for the table.
import io
import ./register { Register }

// What an ordinary file held when the register was read from it.
pub type Source { path: Path, bytes: List<u8> }

// Standard input and pipes have no source, since they can't be read again.
pub data Reading { register: Register, source: Source? }

pub data Outdated {}

// Reads standard input if there's no path.
pub fn read(path: Path?) -> Reading {
  // No register is taken from a file that stops before its `end`, or partway through a line.
  claim if succeeds {
    io.Reader.read_all.calls.size == 1 and every io.Reader.read_all(_, _) returned bytes {
      bytes.last() == '\n' and register.has_end(bytes)
    }
  }

  reader = io.reader_or_stdin(path)
  is_ordinary = reader.size() is not none
  bytes = reader.read_all()
  Reading {
    register: register.parse(bytes),
    source: if path is some(named) and is_ordinary { Source { path: named, bytes } } else { none },
  }
}

// Fails unless the name still holds the same bytes.
pub fn Source.check(self) {
  is_same = {
    // The size comes first, since a pipe may have taken the name, and reading it would wait.
    reader = io.reader(@path)
    reader.size() == @bytes.size and reader.read_all() == @bytes
  } catch _ {
    false
  }

  if not is_same { fail Outdated {} }
}
