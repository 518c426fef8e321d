// What comes between two words, and whether a name may go on across it. That depends on how much
// else says that the words are a name:
//
// - `in_any_name` is for when little does, as when Xiao Ming may be Xiaoming, or two bars may be
//   one person. It only has the usual ways to write a name in parts.
// - `in_known_name` is for words that match a name's own, one by one. So it has whatever people put
//   between those, as in "ana_ruiz", but not what ends a clause.
// - `in_heading` is for the words after "Name:", where the only doubt is where the name stops. The
//   essay may begin after a space or a comma, but so may more of the name, as in "Orlova, Katya".
import ./clean

pub type InHeading = goes_on | may_go_on | ends

pub table Gap | in_any_name: Bool | in_known_name: Bool | in_heading: InHeading {
  nothing     | false             | true                | :goes_on
  space       | true              | true                | :may_go_on
  hyphen      | true              | true                | :goes_on
  apostrophe  | true              | true                | :goes_on
  loose_mark  | false             | true                | :ends
  comma       | false             | false               | :may_go_on
  full_stop   | false             | false               | :ends
  other       | false             | false               | :ends
}

pub fn Gap.of(between: Str) -> Gap {
  if between == " " { return :space }  // This is the usual case, and needs no cleaning.
  plain = clean.with_plain_gaps(between)
  match plain {
    "" => :nothing
    " " => :space
    "-" => :hyphen
    "'" | "’" => :apostrophe
    ", " => :comma
    "." | ". " => :full_stop
    _ if plain.trim() is "-" | "'" | "’" | "_" | "·" | "・" => :loose_mark
    else => :other
  }
}

expect Gap.of("\u{200b}") == :nothing and Gap.of("\u{a0}\n") == :space
expect Gap.of("\u{2011}") == :hyphen and Gap.of(" - ") == :loose_mark
expect Gap.of(",  ") == :comma and Gap.of("\u{2014}") == :other
