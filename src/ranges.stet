// Ranges of keys, and the ways to cut them up.

// Both ends are included, so that a range can hold the highest key that a table can have.
pub data Range { first: Int, last: Int } where first <= last

pub fn Range.of_key(key: Int) -> Range { Range { first: key, last: key } }

pub fn Range.has(self, key: Int) -> Bool {
  claim result == (@first <= key and key <= @last)

  @first <= key <= @last
}

// Returns the keys up to and including `end`, and then the rest, if there are any.
pub fn Range.cut_after(self, end: Int) -> (Range, Range?) {
  require @has(end)
  claim result.0.first == @first and result.0.last == end
  claim match result.1 {
    some(rest) => rest.first == end + 1 and rest.last == @last
    none => end == @last
  }

  (
    Range { first: @first, last: end },
    if end < @last { Range { first: end + 1, last: @last } } else { none },
  )
}

// The key of a range's middle row, and how many of its rows have a lower key and a higher one.
pub data Middle { key: Int, rows_below: Size, rows_above: Size }

// Splits the keys beside the middle row. Returns none if all of the rows have its key.
pub fn Range.halves(self, middle: Middle) -> (Range, Range)? {
  claim never panics

  // Whatever `middle` says, each key of the range is in exactly one half, and they have no others.
  claim if result is some((low, high)) {
    every key: Int {
      @has(key) == (low.has(key) or high.has(key)) and not (low.has(key) and high.has(key))
    }
  }

  // The middle key's rows join the smaller side, and the other side isn't left without a row.
  claim if result is some((low, high)) {
    (low.last == middle.key and middle.rows_below <= middle.rows_above and middle.rows_above > 0)
      or (high.first == middle.key and middle.rows_below > middle.rows_above)
  }

  // Rows of several keys are always split, if the range could really hold them.
  claim if @has(middle.key)
      and (middle.rows_below == 0 or @first < middle.key)
      and (middle.rows_above == 0 or middle.key < @last) {
    (result is none) == (middle.rows_below == 0 and middle.rows_above == 0)
  }

  if middle.rows_below == 0 and middle.rows_above == 0 { return none }
  end = if middle.rows_below <= middle.rows_above {
    middle.key
  } else {
    try middle.key.checked_sub(1)
  }

  if not @has(end) { return none }
  (low, high) = @cut_after(end)
  (low, try high)
}

// Returns what's left of this range when the keys of `removed` are taken out.
pub fn Range.without(self, removed: Range) -> List<Range> {
  claim every key: Int {
    result.any(piece => piece.has(key)) == (@has(key) and not removed.has(key))
  }

  var pieces = List<Range>()
  if @first < removed.first {
    pieces.push(Range { first: @first, last: min(@last, removed.first - 1) })
  }

  if @last > removed.last {
    pieces.push(Range { first: max(@first, removed.last + 1), last: @last })
  }

  pieces
}

pub Range is Shown {
  fn text(self) -> LogLine {
    if @first == @last { "key {@first}" } else { "keys {@first} to {@last}" }
  }
}
