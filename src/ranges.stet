// Ranges of keys, and the ways to cut them up.

// Both ends are included, so that a range can hold the highest key that a table can have.
pub data Range { first: Int, last: Int } where first <= last

pub fn Range.has(self, key: Int) -> Bool {
  claim result == (@first <= key and key <= @last)

  @first <= key <= @last
}

// Returns the keys up to and including `end`, and then the rest, if there are any.
pub fn Range.cut_after(self, end: Int) -> (Range, Range?) {
  require @has(end)
  claim result.0.first == @first and result.0.last == end
  claim match result.1 {
    some(rest) => rest.first == end + 1 and rest.last == @last
    none => end == @last
  }

  (
    Range { first: @first, last: end },
    if end < @last { Range { first: end + 1, last: @last } } else { none },
  )
}

// Returns none for a single key, which can't be split.
pub fn Range.halves(self) -> (Range, Range)? {
  claim never panics
  claim (result is none) == (@first == @last)

  // Each key of the range is in exactly one half, and the halves have no other keys.
  claim if result is some((low, high)) {
    every key: Int {
      @has(key) == (low.has(key) or high.has(key)) and not (low.has(key) and high.has(key))
    }
  }

  // They differ by one key at most, so splitting soon gets down to a single key.
  claim if result is some((low, high)) {
    0 <= (low.last - low.first) - (high.last - high.first) <= 1
  }

  if @first == @last { return none }
  middle = @first + Int((i128(@last) - @first) / 2)
  (Range { first: @first, last: middle }, Range { first: middle + 1, last: @last })
}

// Returns what's left of this range when the keys of `removed` are taken out.
pub fn Range.without(self, removed: Range) -> List<Range> {
  claim every key: Int {
    result.any(piece => piece.has(key)) == (@has(key) and not removed.has(key))
  }

  var pieces = List<Range>()
  if @first < removed.first {
    pieces.push(Range { first: @first, last: min(@last, removed.first - 1) })
  }

  if @last > removed.last {
    pieces.push(Range { first: max(@first, removed.last + 1), last: @last })
  }

  pieces
}

pub Range is Shown {
  fn text(self) -> LogLine {
    if @first == @last { "key {@first}" } else { "keys {@first} to {@last}" }
  }
}
