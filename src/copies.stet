// Whether one file can stand in for another, which is about to be removed.
import io

const max_chunk_size = 65_536

// Whether `kept` has the original's bytes. If it does, they're now safe from a power cut, even if
// another program made the copy and left it in the cache.
pub fn is_safe_copy(original: io.File, kept: io.File) -> Bool {
  claim if succeeds and result {
    any has_same_contents(first, second) returned true {
      identical(first, original) and identical(second, kept)
    } and any io.File.sync(synced) returned _ { identical(synced, kept) }
  }

  if not has_same_contents(original, kept) { return false }
  kept.sync()
  true
}

fn has_same_contents(first: io.File, second: io.File) -> Bool {
  claim never uses files except [files.read]
  claim every original: List<u8>, other: List<u8> {
    if succeeds and io.holds(first.name, original) and io.holds(second.name, other) {
      result == (original == other)
    }
  }

  size = first.size()
  if second.size() != size { return false }

  var at = 0
  while at < size {
    invariant 0 <= at <= size
    invariant every original: List<u8>, other: List<u8> {
      if io.holds(first.name, original) and io.holds(second.name, other) {
        original.size == size and other.size == size and original[..at] == other[..at]
      }
    }

    chunk_size = min(size - at, max_chunk_size)
    chunk = first.read_exact(at, chunk_size) else return false
    if second.read_exact(at, chunk_size) != chunk { return false }
    at += chunk_size
  }

  true
}
