part of reshape

// The terms that the claims are written in. None of this runs, and none of it calls the code.

// ## Names

spec fn chars_of(text: Str) -> [Char] {
  opaque

  utf8_chars(text.bytes).map(code => Char.of(u32.wrap(code)) else '?')
}

spec fn has_shape(text: Str, shape: Shape) -> Bool {
  chars = chars_of(text)
  chars.size > 0 and match shape {
    :text => true
    :digits => every c in chars { '0' <= c <= '9' }
    :exact_digits(count) => chars.size == count and every c in chars { '0' <= c <= '9' }
    :without(banned) => every c in chars { not chars_of(banned).has(c) }
    :one_of(words) => words.has(text)
  }
}

spec fn fits_part(text: Str, part: Part) -> Bool {
  match part {
    :literal(literal) => text == literal
    :value(_, shape) | :field(shape) => has_shape(text, shape)
  }
}

// How many of the first `count` parts aren't literals.
spec fn holes(parts: [Part], count: Int) -> Int {
  claim 0 <= result <= max(count, 0)

  if not (0 < count <= parts.size) { return 0 }
  holes(parts, count - 1) + if parts[count - 1] is :literal(_) { 0 } else { 1 }
}

// What part i says, in a reading that has a text for each part that isn't a literal.
spec fn text_at(parts: [Part], texts: [Text], i: Int) -> Text {
  if parts.get(i) is some(:literal(text)) { text } else { texts.get(holes(parts, i)) else "" }
}

// What the first `count` parts say, end to end.
spec fn joined(parts: [Part], texts: [Text], count: Int) -> [u8] {
  if count <= 0 { return [] }
  joined(parts, texts, count - 1) + text_at(parts, texts, count - 1).bytes
}

// A reading of a name is a text for each part, of the right shape, that together spell the name.
spec fn reads_as(parts: [Part], name: Str, texts: [Text]) -> Bool {
  opaque

  texts.size == holes(parts, parts.size)
    and (every i, part in parts { fits_part(text_at(parts, texts, i), part) })
    and joined(parts, texts, parts.size) == name.bytes
}

spec fn reads_only_as(parts: [Part], name: Str, texts: [Text]) -> Bool {
  reads_as(parts, name, texts) and every other: List<Text> {
    if reads_as(parts, name, other) { other == texts }
  }
}

spec fn is_real(ambiguity: Ambiguity, parts: [Part]) -> Bool {
  ambiguity.first != ambiguity.second
    and reads_as(parts, ambiguity.name, ambiguity.first)
    and reads_as(parts, ambiguity.name, ambiguity.second)
}

spec fn is_right_reading(reading: Reading, parts: [Part], name: Str) -> Bool {
  match reading {
    :unmatched => every texts: List<Text> { not reads_as(parts, name, texts) }
    :one(texts) => reads_only_as(parts, name, texts)
    :ambiguous(ambiguity) => ambiguity.name == name and is_real(ambiguity, parts)
  }
}
