// Sequence numbers.

// Counts from `first` to `last`, and then starts again.
pub type Counter { pub readonly first: u64, pub readonly last: u64, pub readonly next: u64 }
  claim @first <= @next <= @last

pub fn Counter.of(first: u64, last: u64) -> Counter? {
  if first <= last { Counter { first, last, next: first } } else { none }
}

// Returns false if the counter never reaches `next`.
pub fn Counter.set(edit self, next: u64) -> Bool {
  if not @first <= next <= @last { return false }
  @next = next
  true
}

pub fn Counter.advance(edit self) {
  @next = if @next == @last { @first } else { @next + 1 }
}

pub spec fn Counter.follows(self, was: Counter) -> Bool {
  @first == was.first
    and @last == was.last
    and (@next == was.next + 1 or (was.next == @last and @next == @first))
}
