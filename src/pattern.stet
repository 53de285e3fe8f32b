// Finds the ways in which a name can be cut into a sequence of pieces.

// What one piece of a name may be. No piece is empty.
pub type Piece = digits | exact_digits(Int) | without(List<Char>) | one_of(Words)

pub type Words { pub readonly set: Set<List<Char>>, sizes: Set<Int>, shortest: Size, longest: Size }
  claim every word in @set { @sizes.has(word.size) and @shortest <= word.size <= @longest }

pub fn Words.new(texts: [Text]) -> Words {
  claim every chars: List<Char> {
    result.set.has(chars) == any text in texts { text.chars.remaining() == chars }
  }

  var set = Set<List<Char>>(), sizes = Set<Int>()
  var shortest: Size = Size.largest(), longest: Size = 0
  for text in texts {
    word = text.char_list()
    shortest = min(shortest, word.size)
    longest = max(longest, word.size)
    sizes.add(word.size)
    set.add(word)
  }

  Words { set, sizes, shortest, longest }
}

fn Words.has(self, chars: [Char]) -> Bool {
  claim result == @set.has(chars)

  // Comparing stops at the first difference, and hashing doesn't.
  if @set.size == 1 { return @set.key_at(0) == chars }

  // Hashing every stretch of a name, whatever its size, would take quadratic time.
  @sizes.has(chars.size) and @set.has(chars)
}

// Returns the first position, from `earliest` to `latest`, where the name has one of the words.
fn Words.first_start(self, name: [Char], earliest: Int, latest: Int) -> Int? {
  proved require 0 <= earliest
  claim if result is some(found) { earliest <= found <= latest }
  claim every start in earliest..latest + 1 {
    every end in start..name.size + 1 {
      if @set.has(name[start..end]) { result is some(found) and found <= start }
    }
  }

  for start in earliest..min(latest, name.size - @shortest) + 1 {
    if @sizes.any(size => 0 <= size <= name.size - start and @has(name[start..start + size])) {
      return start
    }
  }

  none
}

// The positions at which a name is cut, from 0 to its size. Piece i is `cuts[i]..cuts[i + 1]`.
pub type Cuts = List<Int>

// A name can have exponentially many readings, so :several holds just two of them.
pub type Readings = unmatched | one(Cuts) | several(Cuts, Cuts)

pub fn Piece.fits(self, chars: [Char]) -> Bool {
  claim result == (chars.size > 0 and allows(self, chars))

  chars.size > 0 and match self {
    :digits => chars.all(c => c is '0'..='9')
    :exact_digits(count) => chars.size == count and chars.all(c => c is '0'..='9')
    :without(banned) => banned.all(c => not chars.has(c))
    :one_of(words) => words.has(chars)
  }
}

// Reads a name twice, once taking the shortest text for each piece that lets the rest fit, and once
// the longest. Those are the same exactly when there's no other reading.
pub fn read_name(pieces: [Piece], name: [Char]) -> Readings {
  claim if result is :unmatched {
    every cuts: AnyCuts { not is_reading(pieces, name, cuts.at) }
  }

  claim if result is :one(only) {
    is_reading(pieces, name, only) and every cuts: [Int] {
      if is_reading(pieces, name, cuts) { cuts == only }
    }
  }

  claim if result is :several(a, b) {
    a != b and is_reading(pieces, name, a) and is_reading(pieces, name, b)
  }

  if not has_its_words(pieces, name) { return :unmatched }

  can_finish = finishing_table(pieces, name)
  prove every cuts: AnyCuts {
    if is_reading(pieces, name, cuts.at) { can_finish[0][0] }
  } by {
    if is_reading(pieces, name, cuts.at) {
      reading_is_in_table(pieces, name, can_finish, cuts.at, 0)
    }
  }

  if not can_finish[0][0] { return :unmatched }

  shortest = walk(pieces, name, can_finish, is_greedy: false)
  longest = walk(pieces, name, can_finish, is_greedy: true)
  prove every cuts: [Int] {
    if shortest == longest and is_reading(pieces, name, cuts) { cuts == shortest }
  } by {
    if shortest == longest and is_reading(pieces, name, cuts) {
      follows_the_only_walk(pieces, name, can_finish, shortest, cuts, pieces.size)
    }
  }

  if shortest == longest { :one(shortest) } else { :several(shortest, longest) }
}

// Whether the name has a word from each list, in order, and roughly where it belongs. That rules
// out most names that are meant for other pieces, at far less cost than the table.
fn has_its_words(pieces: [Piece], name: [Char]) -> Bool {
  claim every cuts: AnyCuts {
    if is_reading(pieces, name, cuts.at) { result }
  }

  var earliest = 0, latest = 0
  for i, piece in pieces {
    invariant 0 <= earliest and latest <= name.size and every cuts: AnyCuts {
      if is_reading(pieces, name, cuts.at) { earliest <= cuts.at[i] <= latest }
    }

    if piece is :one_of(words) {
      start = words.first_start(name, earliest, latest) else return false
      earliest = start + words.shortest
      latest = min(latest + words.longest, name.size)
    } else {
      earliest += 1
      latest = name.size
    }
  }

  true
}

// Item [i][start] says whether `name[start..]` can be read as `pieces[i..]`.
fn finishing_table(pieces: [Piece], name: [Char]) -> List<List<Bool>> {
  claim is_table(pieces, name, result, 0)

  var rows = List.filled(pieces.size + 1, List.filled_by(name.size + 1, at => at == name.size))
  for i in reverse 0..pieces.size {
    // The table is filled from its last row, since each row depends on the one below.
    invariant is_table(pieces, name, rows, i)

    rows[i] = finishing_row(pieces[i], name, rows[i + 1])
  }

  rows
}

fn finishing_row(piece: Piece, name: [Char], can_follow: [Bool]) -> List<Bool> {
  proved require can_follow.size == name.size + 1
  claim is_row(piece, name, can_follow, result)

  match piece {
    :digits | :without(_) => row_of_any_size(piece, name, can_follow)
    :exact_digits(count) => row_of_sizes(piece, [count], name, can_follow)
    :one_of(words) => row_of_sizes(piece, words.sizes.keys(), name, can_follow)
  }
}

// A piece of any size takes one character, and then either ends or goes on as it would from there.
fn row_of_any_size(piece: Piece, name: [Char], can_follow: [Bool]) -> List<Bool> {
  proved require can_follow.size == name.size + 1 and piece is :digits | :without(_)
  claim is_row(piece, name, can_follow, result)

  var row = List.filled(name.size + 1, false)
  for start in reverse 0..name.size {
    row[start] = (can_follow[start + 1] or row[start + 1]) and piece.fits(name[start..start + 1])
  }

  row
}

// Any other piece can only start one of its sizes before a place where the rest can be read.
fn row_of_sizes(piece: Piece, sizes: [Int], name: [Char], can_follow: [Bool]) -> List<Bool> {
  proved require can_follow.size == name.size + 1 and has_sizes(piece, name, sizes)
  claim is_row(piece, name, can_follow, result)

  var row = List.filled(name.size + 1, false)
  for end in 0..name.size + 1 {
    // The row has the start of each step that ends before here.
    invariant every start in 0..name.size + 1 {
      row[start] == any done in 0..end { is_step(piece, name, can_follow, start, done) }
    }

    if not can_follow[end] { continue }

    spec before = row
    for i, size in sizes {
      invariant row.size == name.size + 1 and every start in 0..name.size + 1 {
        row[start]
          == (before[start] or (sizes[..i].has(end - start) and spans(piece, name, start, end)))
      }

      if 0 < size <= end and piece.fits(name[end - size..end]) { row[end - size] = true }
    }
  }

  row
}

fn walk(pieces: [Piece], name: [Char], can_finish: [List<Bool>], is_greedy: Bool) -> Cuts {
  proved require is_table(pieces, name, can_finish, 0) and can_finish[0][0]
  claim is_reading(pieces, name, result)
  claim is_extreme(pieces, name, can_finish, result, is_greedy)

  var cuts: Cuts = [0]
  for i, piece in pieces {
    invariant 0 <= cuts[i] <= name.size and can_finish[i][cuts[i]]

    end = if is_greedy {
      longest_end(piece, name, cuts[i], can_finish[i + 1])
    } else {
      shortest_end(piece, name, cuts[i], can_finish[i + 1])
    }

    cuts.push(end else panic("the table says that the rest of the name can be read"))
  }

  cuts
}

fn shortest_end(piece: Piece, name: [Char], start: Int, can_follow: [Bool]) -> Int? {
  proved require 0 <= start <= name.size and can_follow.size == name.size + 1
  claim (result is not none) == has_step(piece, name, can_follow, start)
  claim if result is some(found) { is_step(piece, name, can_follow, start, found) }
  claim every end: Int {
    if is_step(piece, name, can_follow, start, end) { result is some(found) and end >= found }
  }

  for end in start + 1..piece.reach(name, start) + 1 {
    if can_follow[end] and piece.fits(name[start..end]) { return end }
  }

  none
}

fn longest_end(piece: Piece, name: [Char], start: Int, can_follow: [Bool]) -> Int? {
  proved require 0 <= start <= name.size and can_follow.size == name.size + 1
  claim (result is not none) == has_step(piece, name, can_follow, start)
  claim if result is some(found) { is_step(piece, name, can_follow, start, found) }
  claim every end: Int {
    if is_step(piece, name, can_follow, start, end) { result is some(found) and end <= found }
  }

  for end in reverse start + 1..piece.reach(name, start) + 1 {
    if can_follow[end] and piece.fits(name[start..end]) { return end }
  }

  none
}

// Returns a position that the piece can't extend beyond. Without it, a walk would take time
// quadratic in the name's length.
fn Piece.reach(self, name: [Char], start: Int) -> Int {
  proved require 0 <= start <= name.size
  claim start <= result <= name.size
  claim every end: Int {
    if spans(self, name, start, end) { end <= result }
  }

  rest = name[start..]
  start + match self {
    :digits | :exact_digits(_) => rest.find_where(c => c is not '0'..='9') else rest.size
    :without(banned) => rest.find_where(c => banned.has(c)) else rest.size
    :one_of(words) => min(words.longest, rest.size)
  }
}

// What it means to read a name: the cuts go from its start to its end, and each piece fits between
// two of them.
pub spec fn is_reading(pieces: [Piece], name: [Char], cuts: [Int]) -> Bool {
  cuts.size == pieces.size + 1
    and cuts[0] == 0
    and cuts[pieces.size] == name.size
    and every i in 0..pieces.size { spans(pieces[i], name, cuts[i], cuts[i + 1]) }
}

// Cuts for a claim that there are none. Unlike a list in code, these have no limit on their number.
pub spec data AnyCuts { at: List<Int> }

pub spec fn spans(piece: Piece, name: [Char], start: Int, end: Int) -> Bool {
  0 <= start < end <= name.size and allows(piece, name[start..end])
}

pub spec fn allows(piece: Piece, chars: [Char]) -> Bool {
  match piece {
    :digits => every c in chars { '0' <= c <= '9' }
    :exact_digits(count) => chars.size == count and every c in chars { '0' <= c <= '9' }
    :without(banned) => every c in chars { not banned.has(c) }
    :one_of(words) => words.set.has(chars)
  }
}

// The rest of this file is only for the proof of `read_name`.

// A step is a place for one piece, from whose end the rest of the name can be read.
spec fn is_step(piece: Piece, name: [Char], can_follow: [Bool], start: Int, end: Int) -> Bool {
  spans(piece, name, start, end) and end < can_follow.size and can_follow[end]
}

spec fn has_step(piece: Piece, name: [Char], can_follow: [Bool], start: Int) -> Bool {
  any end: Int { is_step(piece, name, can_follow, start, end) }
}

spec fn is_row(piece: Piece, name: [Char], can_follow: [Bool], row: [Bool]) -> Bool {
  row.size == name.size + 1
    and every start in 0..row.size { row[start] == has_step(piece, name, can_follow, start) }
}

// Whether each place for the piece in this name has one of these sizes.
spec fn has_sizes(piece: Piece, name: [Char], sizes: [Int]) -> Bool {
  every start: Int {
    every end: Int {
      if spans(piece, name, start, end) { sizes.has(end - start) }
    }
  }
}

// Whether the table's rows are right from `first` on.
spec fn is_table(pieces: [Piece], name: [Char], rows: [List<Bool>], first: Int) -> Bool {
  rows.size == pieces.size + 1
    and (every row in rows { row.size == name.size + 1 })
    and (every at in 0..name.size + 1 { rows[pieces.size][at] == (at == name.size) })
    and every i in max(first, 0)..pieces.size { is_row(pieces[i], name, rows[i + 1], rows[i]) }
}

// Whether each step that the cuts take is the longest there is, or else the shortest.
spec fn is_extreme(
  pieces: [Piece],
  name: [Char],
  rows: [List<Bool>],
  cuts: [Int],
  is_greedy: Bool,
) -> Bool {
  cuts.size <= rows.size == pieces.size + 1 and every i in 0..cuts.size - 1 {
    every end: Int {
      if is_step(pieces[i], name, rows[i + 1], cuts[i], end) {
        if is_greedy { end <= cuts[i + 1] } else { end >= cuts[i + 1] }
      }
    }
  }
}

proof fn reading_is_in_table(
  pieces: [Piece],
  name: [Char],
  rows: [List<Bool>],
  cuts: [Int],
  i: Int,
) {
  require is_table(pieces, name, rows, 0), is_reading(pieces, name, cuts), 0 <= i <= pieces.size
  decreases pieces.size - i
  claim 0 <= cuts[i] <= name.size and rows[i][cuts[i]]

  if i < pieces.size { reading_is_in_table(pieces, name, rows, cuts, i + 1) }
}

// If a walk's steps are both the shortest and the longest, any reading has to take the same ones.
proof fn follows_the_only_walk(
  pieces: [Piece],
  name: [Char],
  rows: [List<Bool>],
  only: [Int],
  cuts: [Int],
  i: Int,
) {
  require is_table(pieces, name, rows, 0), 0 <= i <= pieces.size
  require is_reading(pieces, name, only), is_reading(pieces, name, cuts)
  require is_extreme(pieces, name, rows, only, true), is_extreme(pieces, name, rows, only, false)
  decreases i
  claim every j in 0..i + 1 { cuts[j] == only[j] }

  if i > 0 {
    follows_the_only_walk(pieces, name, rows, only, cuts, i - 1)
    reading_is_in_table(pieces, name, rows, cuts, i)
  }
}
