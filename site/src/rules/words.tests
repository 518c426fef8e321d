fn folded(text: Str) -> List<Text> { split(text).map(word => word.folded) }

expect folded("José's dog, RÉX") == ["jose", "s", "dog", "rex"]
expect folded("maria_2004") == ["maria", ""]
expect folded("我叫小明") == ["我", "叫", "小", "明"]
expect folded("Jose\u{301} Gar\u{ad}cía") == ["jose", "garcia"]
expect folded("IŞIK Işık İpek Łukasz") == ["isik", "isik", "ipek", "lukasz"]
expect folded("").is_empty()

test "the words of a text join up into that text" (text: Text) {
  expect split(text).map(word => word.before + word.spelling).join("") == text
}

type Piece = latin | capital | accent | soft_hyphen | han | thai_mark | space | digit | blacked_out

table character(piece: Piece) -> Str {
  :latin       => "a"
  :capital     => "É"
  :accent      => "\u{301}"
  :soft_hyphen => "\u{ad}"
  :han         => "明"
  :thai_mark   => "\u{e31}"
  :space       => " "
  :digit       => "7"
  :blacked_out => "█"
}

test "a word is a run of letters with their marks, or one Chinese character" (pieces: [Piece]) {
  var expected = List<Text>(), is_in_word = false
  for piece in pieces {
    if is_in_word and piece is :latin | :capital | :accent | :soft_hyphen {
      expected[expected.size - 1].add(character(piece))
      continue
    }

    if piece is :latin | :capital | :han { expected.push(character(piece)) }
    is_in_word = piece is :latin | :capital
  }

  found = split(pieces.map(piece => character(piece)).join("")).map(word => word.spelling)
  expect found.filter(spelling => not spelling.is_empty()) == expected
}
