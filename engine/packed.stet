// A list of numbers from 0 up, each stored in as few bytes as the list needs.
import ./lists { are_ascending, are_within, item }

// `counting(size)` is the numbers below `size` in order, which take no room.
pub type Packed = counting(Size) | short(List<u16>) | medium(List<u32>) | long(List<Int>)

internal spec fn Packed.items(self) -> [Int] {
  opaque

  claim result.size == @size()

  match self {
    :counting(size) => range_list(0, size)
    :short(numbers) => numbers.map(number => Int(number))
    :medium(numbers) => numbers.map(number => Int(number))
    :long(numbers) => numbers
  }
}

internal spec fn Packed.at(self, at: Int) -> Int { item(@items(), at) }

internal simd fn Packed.of(numbers: [Int]) -> Packed {
  proved require every number in numbers { number >= 0 }
  claim result.items() == numbers

  var bits = 0
  for at, number in numbers {
    invariant bits >= 0 and every done in 0..at { numbers[done] <= bits }

    bits |= number
  }

  if bits < 1 << 16 { return :short(numbers.map(u16)) }
  if bits < 1 << 32 { return :medium(numbers.map(u32)) }
  :long(numbers)
}

internal fn Packed.size(self) -> Size {
  match self {
    :counting(size) => size
    :short(numbers) => numbers.size
    :medium(numbers) => numbers.size
    :long(numbers) => numbers.size
  }
}

internal inline fn Packed.get(self, at: Int) -> Int {
  require 0 <= at < @size()
  claim result == @items()[at]

  match self {
    :counting(_) => at
    :short(numbers) => numbers[at]
    :medium(numbers) => numbers[at]
    :long(numbers) => numbers[at]
  }
}

// Calls `visit` with each position from `start` up to `end`, and its number.
internal inline fn Packed.for_each_in(self, start: Size, end: Size, visit: fn(Int, Int)) {
  match self {
    :counting(_) => {
      for at in start..end { visit(at, at) }
    }
    :short(numbers) => {
      for at, number in numbers[start..end] { visit(start + at, number) }
    }
    :medium(numbers) => {
      for at, number in numbers[start..end] { visit(start + at, number) }
    }
    :long(numbers) => {
      for at, number in numbers[start..end] { visit(start + at, number) }
    }
  }
}

internal inline fn Packed.for_each(self, visit: fn(Int, Int)) { @for_each_in(0, @size(), visit) }

// Returns the numbers from position `start` up to `end`.
internal simd fn Packed.unpack(self, start: Int, end: Int) -> List<Int> {
  require 0 <= start <= end <= @size()
  claim result == @items()[start..end]

  match self {
    :counting(_) => List.filled_by(end - start, at => start + at)
    :short(numbers) => numbers[start..end].map(Int)
    :medium(numbers) => numbers[start..end].map(Int)
    :long(numbers) => numbers[start..end]
  }
}

// Returns the numbers at some positions.
internal fn Packed.gather(self, positions: [Int]) -> List<Int> {
  proved require are_within(positions, 0, @size())
  claim result.size == positions.size
  claim every at in 0..result.size { result[at] == @at(positions[at]) }

  match self {
    :counting(_) => positions.map(at => @get(at))
    :short(numbers) => positions.map(at => Int(numbers[at]))
    :medium(numbers) => positions.map(at => Int(numbers[at]))
    :long(numbers) => positions.map(at => numbers[at])
  }
}

// Does the same, and leaves them packed.
internal fn Packed.pick(self, positions: [Int]) -> Packed {
  proved require are_within(positions, 0, @size())
  claim result.size() == positions.size
  claim every at in 0..positions.size { result.items()[at] == @at(positions[at]) }

  match self {
    :counting(_) => Packed.of(@gather(positions))
    :short(numbers) => :short(positions.map(at => numbers[at]))
    :medium(numbers) => :medium(positions.map(at => numbers[at]))
    :long(numbers) => :long(positions.map(at => numbers[at]))
  }
}

// Counts the numbers below `limit`, in an ascending list with no repeats.
internal fn Packed.count_below(self, limit: Size) -> Int {
  proved require are_ascending(@items()) and (@size() == 0 or @at(0) >= 0)
  claim 0 <= result <= @size()
  claim every at in 0..@size() { (at < result) == (@items()[at] < limit) }

  proof lists.ascending_spreads(@items())
  match self {
    :counting(size) => min(size, limit)
    :short(numbers) => search(numbers.size, limit, at => numbers[at])
    :medium(numbers) => search(numbers.size, limit, at => numbers[at])
    :long(numbers) => search(numbers.size, limit, at => numbers[at])
  }
}

// Lists of records are usually spread evenly, so a few guesses from their density come close, and
// save most of a binary search's cache misses.
inline fn search(size: Size, limit: Size, number_at: fn(Int) -> Int) -> Int {
  proved require every later in 0..size {
    number_at(later) >= later
      and every earlier in 0..later { number_at(later) - number_at(earlier) >= later - earlier }
  }

  claim 0 <= result <= size and every at in 0..size { (at < result) == (number_at(at) < limit) }

  if size == 0 or number_at(size - 1) == size - 1 { return min(size, limit) }

  var low = 0, high = size
  if size > 64 {
    density = F64(size) / (F64(number_at(size - 1)) + 1.0)
    var guess = size - 1
    for _ in 0..3 {
      guess += (F64(limit - number_at(guess)) * density).to_int_clamped(-guess, size - 1 - guess)
    }

    if guess >= 4 and number_at(guess - 4) < limit { low = guess - 3 }
    if guess + 4 < size and number_at(guess + 4) >= limit { high = guess + 4 }
  }

  while low < high {
    middle = low + (high - low) / 2
    if number_at(middle) < limit { low = middle + 1 } else { high = middle }
  }

  low
}

// Reads the list into the cache, ahead of lookups that would each wait for memory.
internal fn Packed.prefetch(self) {
  match self {
    :counting(_) => {}
    :short(numbers) => prefetch_all(numbers, step: 32)
    :medium(numbers) => prefetch_all(numbers, step: 16)
    :long(numbers) => prefetch_all(numbers, step: 8)
  }
}

// `step` is the number of items in a cache line.
internal inline fn prefetch_all<T>(items: [T], step: Int) {
  for line in 0..items.size / step { items.prefetch(line * step) }
}
