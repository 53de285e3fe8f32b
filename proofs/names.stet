part of reshape

// The search cuts a list of characters at positions, and the claims speak of texts that spell a
// name. These lemmas show that both come to the same thing.

spec fn codes(chars: [Char]) -> [Int] { chars.map(c => Int(u32(c))) }

proof fn codes_of_text(text: Str) {
  claim codes(chars_of(text)) == utf8_chars(text.bytes)
  claim (chars_of(text).size == 0) == (text == "")
}

proof fn chars_are_listed(text: Str, chars: [Char]) {
  require codes(chars) == utf8_chars(text.bytes)
  claim chars == chars_of(text)
}

proof fn decoded_is_chars_of(text: Str) { claim text.chars.remaining() == chars_of(text) }

proof fn same_codes_same_bytes(a: [u8], b: [u8]) {
  require is_utf8(a), is_utf8(b), utf8_chars(a) == utf8_chars(b)
  claim a == b

  unicode.utf8_round_trips_text(a)
  unicode.utf8_round_trips_text(b)
}

proof fn same_chars_same_text(a: Str, b: Str) {
  claim (chars_of(a) == chars_of(b)) == (a == b)

  codes_of_text(b)
}

// Whether the piece matches just the texts that fit the part.
spec fn stands_for(piece: Piece, part: Part) -> Bool {
  (every text: Text {
    fits_part(text, part) == (chars_of(text).size > 0 and pattern.allows(piece, chars_of(text)))
  })
    and (if part is :literal(literal) {
      every chars: List<Char> {
        if pattern.allows(piece, chars) { chars == chars_of(literal) }
      }
    })
}

spec fn stand_for(pieces: [Piece], parts: [Part]) -> Bool {
  pieces.size == parts.size and every i, part in parts { stands_for(pieces[i], part) }
}

// Whether the cuts give the first `count` parts the same texts as the reading does.
spec fn cuts_give(parts: [Part], chars: [Char], cuts: [Int], texts: [Text], count: Int) -> Bool {
  count < cuts.size and every i in 0..count {
    0 <= cuts[i] <= cuts[i + 1] <= chars.size
      and chars_of(text_at(parts, texts, i)) == chars[cuts[i]..cuts[i + 1]]
  }
}

proof fn joined_follows_cuts(parts: [Part], chars: [Char], cuts: [Int], texts: [Text], count: Int) {
  require 0 <= count, cuts_give(parts, chars, cuts, texts, count), cuts[0] == 0
  decreases count
  claim 0 <= cuts[count] <= chars.size
  claim is_utf8(joined(parts, texts, count))
  claim utf8_chars(joined(parts, texts, count)) == codes(chars[..cuts[count]])

  if count > 0 {
    text = text_at(parts, texts, count - 1)
    joined_follows_cuts(parts, chars, cuts, texts, count - 1)
    utf8_join(joined(parts, texts, count - 1), text.bytes)
    codes_of_text(text)
  }
}

proof fn cuts_make_a_reading(
  parts: [Part],
  pieces: [Piece],
  name: Str,
  cuts: [Int],
  texts: [Text],
) {
  require stand_for(pieces, parts), pattern.is_reading(pieces, chars_of(name), cuts)
  require cuts_give(parts, chars_of(name), cuts, texts, parts.size)
  require texts.size == holes(parts, parts.size)
  claim reads_as(parts, name, texts)

  joined_follows_cuts(parts, chars_of(name), cuts, texts, parts.size)
  codes_of_text(name)
  same_codes_same_bytes(joined(parts, texts, parts.size), name.bytes)

  // Each text fits its part.
  prove every i, part in parts { fits_part(text_at(parts, texts, i), part) } by {
    // The part allows whatever its piece does.
    prove stands_for(pieces[i], part)

    // That piece spans the text.
    prove pattern.spans(pieces[i], chars_of(name), cuts[i], cuts[i + 1])
  }

  // That's the rest of what a reading needs.
  unfold reads_as(parts, name, texts)
}

spec fn joined_chars(parts: [Part], texts: [Text], count: Int) -> [Char] {
  if count <= 0 { return [] }
  joined_chars(parts, texts, count - 1) + chars_of(text_at(parts, texts, count - 1))
}

proof fn joined_has_joined_chars(parts: [Part], texts: [Text], count: Int) {
  decreases max(count, 0)
  claim is_utf8(joined(parts, texts, count))
  claim utf8_chars(joined(parts, texts, count)) == codes(joined_chars(parts, texts, count))

  if count > 0 {
    text = text_at(parts, texts, count - 1)
    joined_has_joined_chars(parts, texts, count - 1)
    utf8_join(joined(parts, texts, count - 1), text.bytes)
    codes_of_text(text)
  }
}

proof fn joined_chars_grow(parts: [Part], texts: [Text], i: Int, j: Int) {
  require 0 <= i <= j
  decreases j
  claim joined_chars(parts, texts, i).is_prefix_of(joined_chars(parts, texts, j))

  if i < j { joined_chars_grow(parts, texts, i, j - 1) }
}

spec fn cuts_of(parts: [Part], texts: [Text]) -> [Int] {
  claim result.size == parts.size + 1
  claim every i in 0..parts.size + 1 { result[i] == joined_chars(parts, texts, i).size }

  range_list(0, parts.size + 1).map(i => joined_chars(parts, texts, i).size)
}

proof fn a_reading_makes_cuts(parts: [Part], pieces: [Piece], name: Str, texts: [Text]) {
  require stand_for(pieces, parts), reads_as(parts, name, texts)
  claim pattern.is_reading(pieces, chars_of(name), cuts_of(parts, texts))
  claim cuts_give(parts, chars_of(name), cuts_of(parts, texts), texts, parts.size)
  claim texts.size == holes(parts, parts.size)

  chars = chars_of(name)
  cuts = cuts_of(parts, texts)
  joined_has_joined_chars(parts, texts, parts.size)
  prove every i in 0..parts.size {
    0 <= cuts[i] <= cuts[i + 1] <= chars.size
      and chars_of(text_at(parts, texts, i)) == chars[cuts[i]..cuts[i + 1]]
  } by {
    joined_chars_grow(parts, texts, i + 1, parts.size)
  }
}

proof fn same_cuts_same_texts(
  parts: [Part],
  chars: [Char],
  cuts: [Int],
  a: [Text],
  b: [Text],
  count: Int,
) {
  require 0 <= count <= parts.size, holes(parts, count) <= a.size, a.size == b.size
  require cuts_give(parts, chars, cuts, a, count), cuts_give(parts, chars, cuts, b, count)
  decreases count
  claim every j in 0..holes(parts, count) { a[j] == b[j] }

  if count > 0 {
    same_cuts_same_texts(parts, chars, cuts, a, b, count - 1)
    same_chars_same_text(text_at(parts, a, count - 1), text_at(parts, b, count - 1))
  }
}

proof fn same_texts_same_cuts(
  parts: [Part],
  chars: [Char],
  a: [Int],
  b: [Int],
  texts: [Text],
  count: Int,
) {
  require 0 <= count,
    cuts_give(parts, chars, a, texts, count),
    cuts_give(parts, chars, b, texts, count)
  require a[0] == b[0]
  decreases count
  claim every i in 0..count + 1 { a[i] == b[i] }

  if count > 0 { same_texts_same_cuts(parts, chars, a, b, texts, count - 1) }
}

// The rest of this file is for reading a name in each form in turn.

// Whether `found` has the only reading that the first `count` forms give, or says there's none.
spec fn Layout.is_found_among(self, name: Str, found: FormReading, count: Int) -> Bool {
  found is not :ambiguous(_)
    and (if found is :one(form, texts) { form < count and @has_reading(name, form, texts) })
    and every form in 0..count {
      every texts: List<Text> {
        if @has_reading(name, form, texts) {
          found is :one(at, only) and at == form and only == texts
        }
      }
    }
}
