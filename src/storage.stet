// The simulated storage. It remembers every byte that it's given, since a second write of the same
// byte would leave no trace on a real disk.

pub type Storage { pub readonly writes: Map<Int, List<u8>> = Map() }
  claim every _, written in @writes { not written.is_empty() }

// What `written_at` returns, as a term for claims.
pub spec fn history(storage: Storage, offset: Int) -> [u8] { storage.writes.get(offset) else [] }

// Each of these bytes was added at its own offset, and nothing else changed.
pub spec fn has_added(before: Storage, after: Storage, start: Int, bytes: [u8]) -> Bool {
  every offset: Int {
    if 0 <= offset - start < bytes.size {
      history(after, offset) == history(before, offset) + [bytes[offset - start]]
    } else {
      history(after, offset) == history(before, offset)
    }
  }
}

pub fn Storage.new() -> Storage { Storage {} }

pub fn Storage.store(edit self, offset: Size, bytes: [u8]) {
  claim has_added(old self, self, offset, bytes)

  for index, byte in bytes {
    invariant has_added(old self, self, offset, bytes[..index])

    @writes.get_or_insert(offset + index, []).push(byte)
  }
}

// Returns every byte that was written at this offset, the oldest first.
pub fn Storage.written_at(self, offset: Int) -> [u8] { @writes.get(offset) else [] }

test "writes that overlap are both remembered" {
  var storage = Storage.new()
  storage.store(10, "ab")
  storage.store(11, "bc")
  seen = [9, 10, 11, 12, 13].map(offset => storage.written_at(offset).utf8_lossy())
  expect seen == ["", "a", "bb", "c", ""]
}
