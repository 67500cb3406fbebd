// A server's memory, which holds its log and the share that it's replaying, if any.

pub type Memory {
  pub readonly capacity: Size,
  pub readonly logged: Size = 0,
  pub readonly reserved: Size = 0,
}
  claim @logged + @reserved <= @capacity

pub fn Memory.new(capacity: Size) -> Memory { Memory { capacity } }

// What will be free once the current replay has ended. Logs are never cleaned, so this never rises.
pub fn Memory.unlogged(self) -> Size { @capacity - @logged }

pub fn Memory.free(self) -> Size { @unlogged() - @reserved }

// Takes room for a new log entry, or returns false.
pub fn Memory.allocate(edit self, bytes: Size) -> Bool {
  claim result == (old @logged + old @reserved + bytes <= @capacity)
  claim @logged == old @logged + if result { bytes } else { 0 }

  if bytes > @free() { return false }
  @logged += bytes
  true
}

// Sets room aside for a share, so that writes can't take it during the replay, or returns false.
pub fn Memory.reserve(edit self, bytes: Size) -> Bool {
  claim result == (old @logged + old @reserved + bytes <= @capacity)
  claim @reserved == old @reserved + if result { bytes } else { 0 }

  if bytes > @free() { return false }
  @reserved += bytes
  true
}

// Moves the bytes that a replay kept to the log, and frees the rest of what was reserved.
pub fn Memory.end_replay(edit self, kept: Size) {
  require kept <= @reserved

  @logged += kept
  @reserved = 0
}

test "writes can't take the room that a replay was promised" {
  var memory = Memory(100)
  expect memory.allocate(30)
  expect not memory.reserve(71)
  expect memory.reserve(70)
  expect not memory.allocate(1)
  memory.end_replay(50)
  expect memory.free() == 20
}
