// Shows that there's only one way to cut a text between its words.
part of words

const is_bar_outside_words: Bool = not unicode.is_letter('█') and not continues_word('█')

pub proof fn bar_is_no_part_of_a_word() {
  claim utf8_chars(bar) == [0x2588] and not is_letter(0x2588) and not is_continuation(0x2588)

  prove is_bar_outside_words
}

pub proof fn are_the_words_of(text: Str, words: [Word]) {
  require written(words) == text and is_cut_between_words(words)
  claim every spelling: Text {
    has_word(text, spelling) == any word in words { word.is_real() and word.spelling == spelling }
  }

  reads_back(words)
  prove every spelling: Text {
    every word in words {
      (utf8_chars(word.spelling) == utf8_chars(spelling)) == (word.spelling == spelling)
    }
  } by {
    utf8_back(word.spelling, spelling)
  }
}

spec fn spellings(words: [Word]) -> List<List<Int>> {
  words.flat_map(word => if word.is_real() { [utf8_chars(word.spelling)] } else { [] })
}

proof fn skips_gap(gap: [Int], rest: [Int]) {
  require is_gap(gap)
  claim read_on([], gap + rest) == read_on([], rest)

  if gap.size > 0 { skips_gap(gap[1..], rest) }
}

proof fn reads_word(word: [Int], done: Int, rest: [Int]) {
  require is_word(word) and 0 <= done <= word.size and (rest.size == 0 or ends_before(word, rest))
  decreases word.size - done
  claim read_on(word[..done], word[done..] + rest) == [word] + read_on([], rest)

  if done < word.size { reads_word(word, done + 1, rest) }
}

proof fn reads_back(words: [Word]) {
  require is_cut_between_words(words)
  claim read_on([], utf8_chars(written(words))) == spellings(words)
  claim if words.size > 0 {
    (utf8_chars(words[0].before) + utf8_chars(words[0].spelling)).is_prefix_of(
      utf8_chars(written(words))
    )
  }

  if words.size > 0 {
    first = words[0]
    rest = written(words[1..])
    reads_back(words[1..])
    prove written(words) == first.before.bytes + (first.spelling.bytes + rest)
    utf8_chars_join(first.before, first.spelling.bytes + rest)
    utf8_chars_join(first.spelling, rest)
    skips_gap(utf8_chars(first.before), utf8_chars(first.spelling) + utf8_chars(rest))
    if first.is_real() {
      reads_word(utf8_chars(first.spelling), 0, utf8_chars(rest))
    } else {
      skips_gap(utf8_chars(first.spelling), utf8_chars(rest))
    }
  }
}
