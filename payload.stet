// What a fresh chain is filled with. A blank's zeros are never anywhere but in the pool.
pub type Payload = given([u8]) | zeros(Size)

pub inline fn Payload.size(self) -> Size {
  match self {
    :given(bytes) => bytes.size
    :zeros(size) => size
  }
}

// Returns its first `count` bytes, or all of them if it has fewer, and then the rest.
pub inline fn Payload.cut(self, count: Size) -> (Payload, Payload) {
  claim result.0.bytes() + result.1.bytes() == @bytes()

  taken = min(count, @size())
  match self {
    :given(bytes) => (:given(bytes[..taken]), :given(bytes[taken..]))
    :zeros(size) => (:zeros(taken), :zeros(size - taken))
  }
}

pub spec fn Payload.bytes(self) -> [u8] {
  match self {
    :given(bytes) => bytes
    :zeros(size) => repeated_byte(0, size)
  }
}

// How many of its bytes count as written.
pub spec fn Payload.written_size(self) -> Int {
  if self is :given(bytes) { bytes.size } else { 0 }
}
