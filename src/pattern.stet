// Finds the ways in which a name can be cut into a sequence of pieces.

// What one piece of a name may be. No piece is empty.
pub type Piece = digits | exact_digits(Int) | without(List<Char>) | one_of(Words)

pub type Words { set: Set<List<Char>>, longest: Size }

pub fn Words.new(texts: [Text]) -> Words {
  var set = Set<List<Char>>(), longest: Size = 0
  for text in texts {
    word = text.char_list()
    longest = max(longest, word.size)
    set.add(word)
  }

  Words { set, longest }
}

// The positions at which a name is cut, from 0 to its size. Piece i is `cuts[i]..cuts[i + 1]`.
pub type Cuts = List<Int>

// A name can have exponentially many readings, so :several holds just two of them.
pub type Readings = unmatched | one(Cuts) | several(Cuts, Cuts)

pub fn Piece.fits(self, chars: [Char]) -> Bool {
  chars.size > 0 and match self {
    :digits => chars.all(c => c is '0'..='9')
    :exact_digits(count) => chars.size == count and chars.all(c => c is '0'..='9')
    :without(banned) => chars.all(c => not banned.has(c))
    :one_of(words) => words.set.has(chars)
  }
}

// Reads a name twice, once taking the shortest text for each piece that lets the rest fit, and once
// the longest. Those are the same exactly when there's no other reading.
pub fn read_name(pieces: [Piece], name: [Char]) -> Readings {
  can_finish = finishing_table(pieces, name)
  if not can_finish[0][0] { return :unmatched }

  shortest = walk(pieces, name, can_finish, is_greedy: false)
  longest = walk(pieces, name, can_finish, is_greedy: true)
  if shortest == longest { :one(shortest) } else { :several(shortest, longest) }
}

// Item [i][start] says whether `name[start..]` can be read as `pieces[i..]`.
fn finishing_table(pieces: [Piece], name: [Char]) -> List<List<Bool>> {
  var rows = List.filled(pieces.size + 1, List.filled_by(name.size + 1, at => at == name.size))
  for i in reverse 0..pieces.size {
    rows[i] = List.filled_by(name.size + 1, start => {
      shortest_end(pieces[i], name, start, rows[i + 1]) is not none
    })
  }

  rows
}

fn walk(pieces: [Piece], name: [Char], can_finish: [List<Bool>], is_greedy: Bool) -> Cuts {
  var cuts: Cuts = [0]
  for i, piece in pieces {
    end = if is_greedy {
      longest_end(piece, name, cuts[i], can_finish[i + 1])
    } else {
      shortest_end(piece, name, cuts[i], can_finish[i + 1])
    }

    cuts.push(end else panic("the table says that the rest of the name can be read"))
  }

  cuts
}

fn shortest_end(piece: Piece, name: [Char], start: Int, can_follow: [Bool]) -> Int? {
  for end in start + 1..piece.reach(name, start) + 1 {
    if can_follow[end] and piece.fits(name[start..end]) { return end }
  }

  none
}

fn longest_end(piece: Piece, name: [Char], start: Int, can_follow: [Bool]) -> Int? {
  for end in reverse start + 1..piece.reach(name, start) + 1 {
    if can_follow[end] and piece.fits(name[start..end]) { return end }
  }

  none
}

// Returns a position that the piece can't extend beyond. Without it, reading would take time cubic
// in the name's length.
fn Piece.reach(self, name: [Char], start: Int) -> Int {
  rest = name[start..]
  start + match self {
    :digits | :exact_digits(_) => rest.find_where(c => c is not '0'..='9') else rest.size
    :without(banned) => rest.find_where(c => banned.has(c)) else rest.size
    :one_of(words) => min(words.longest, rest.size)
  }
}
