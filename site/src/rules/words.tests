fn folded(text: Str) -> List<Text> { split(text).map(word => word.folded) }

expect folded("José's dog, RÉX") == ["jose", "s", "dog", "rex"]
expect folded("maria_2004") == ["maria", ""]
expect folded("我叫小明") == ["我", "叫", "小", "明"]
expect folded("Jose\u{301} Gar\u{ad}cía") == ["jose", "garcia"]
expect folded("IŞIK Işık İpek Łukasz") == ["isik", "isik", "ipek", "lukasz"]
expect folded("").is_empty()

test "the words of a text join up into that text" (text: Text) {
  expect split(text).map(word => word.before + word.spelling).join("") == text
}
