const anything: Piece = :without([])

fn words(texts: [Text]) -> Piece { :one_of(Words.new(texts)) }

fn readings(pieces: [Piece], name: Str) -> Readings { read_name(pieces, name.char_list()) }

test "a number between two pieces settles where their underscores belong" {
  pieces = [anything, words(["_"]), :digits, words(["_"]), anything]
  expect readings(pieces, "net_sales_2023_north_east") == :one([0, 9, 10, 14, 15, 25])
  expect readings(pieces, "sales_north") == :unmatched
  expect readings(pieces, "sales_2023_") == :unmatched
  expect readings(pieces, "") == :unmatched
}

test "pieces needn't have anything between them" {
  expect readings([anything, :exact_digits(4)], "co22023") == :one([0, 3, 7])
  expect readings([anything, :digits], "co22023") == :several([0, 2, 7], [0, 6, 7])
}

test "a name with astronomically many readings is answered at once" {
  pieces = List.filled(20, anything)
  expect readings(pieces, "a".repeat(200)) is :several(_, _)
  expect readings(pieces + [Piece.digits], "a".repeat(200)) == :unmatched
}

// Every way to cut a name into this many pieces that aren't empty, starting from `start`.
fn all_cuts(start: Int, size: Int, count: Int) -> List<Cuts> {
  if count == 0 {
    return if start == size { [[size]] } else { [] }
  }

  var found = List<Cuts>()
  for end in start + 1..=size {
    for rest in all_cuts(end, size, count - 1) { found.push([start] + rest) }
  }

  found
}

fn all_names(max_size: Int) -> List<Text> {
  if max_size == 0 { return [""] }
  var names: List<Text> = [""]
  for name in all_names(max_size - 1) { names.extend(["a{name}", "1{name}", "_{name}"]) }
  names
}

test "it agrees with trying every cut of every short name" {
  kinds = [anything, :digits, :exact_digits(2), :without(['_']), words(["a", "a_", "_"])]
  pieces = [kinds[each(0..5)], kinds[each(0..5)], kinds[each(0..5)]]
  for text in all_names(5) {
    name = text.char_list()
    valid = all_cuts(0, name.size, 3).filter(cuts => {
      [0, 1, 2].all(i => pieces[i].fits(name[cuts[i]..cuts[i + 1]]))
    })

    match read_name(pieces, name) {
      :unmatched => expect valid.is_empty()
      :one(cuts) => expect valid == [cuts]
      :several(a, b) => expect a != b and valid.has(a) and valid.has(b)
    }
  }
}
