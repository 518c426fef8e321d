// The text of an essay, with its names cut out. It's the only form in which an essay is kept.
import json { Json }
import ./names { Names, Suspicion }
import ./words { Word }

// This stands where a name was, however long the name.
pub const bar = "█"

const address_bytes =
  ascii_set_where(c => c is 'a'..='z' | 'A'..='Z' | '0'..='9' | '.' | '_' | '-' | '+' | '@')

const name_labels: List<Text> = ["name", "full name", "student", "student name", "candidate"]

pub type Anonymous { pub readonly text: Text }
pub Anonymous is Json

pub fn Anonymous.of(pasted: Str, writer: Names, classmates: Names) -> Anonymous {
  lines = pasted.trim().lines().map(line => hide_addresses(hide_labeled_name(line)))
  var essay = Anonymous { text: lines.join("\n") }
  essay.hide(writer, :writer)
  essay.hide(classmates, :classmate)
  essay
}

pub fn Anonymous.hide(edit self, hidden: Names, suspicion: Suspicion) {
  @text = join(black_out(words.split(@text), hidden, suspicion))
}

pub fn Anonymous.has_any(self, sought: Names) -> Bool {
  text = words.split(@text)
  black_out(text, sought, :reported) != text
}

fn black_out(text: [Word], hidden: Names, suspicion: Suspicion) -> List<Word> {
  claim result.size == text.size

  // No word of the writer's name is left, unless it's an everyday word in lower case.
  claim every at, word in text {
    if suspicion != :classmate and hidden.has(word.folded) {
      result[at].spelling == bar or (names.is_everyday(word) and word.is_lower_case())
    }
  }

  // A student's writing is never reworded.
  claim every at, word in text { result[at] == word or result[at].spelling == bar }

  List.filled_by(text.size, at => {
    if not hidden.is_name_at(text, at, suspicion) { return text[at] }
    Word { before: text[at].before, spelling: bar, folded: bar }
  })
}

// The words of one name share a bar, so that it doesn't show how many there were.
fn join(text: [Word]) -> Text {
  var joined = ""
  for at, word in text {
    follows_bar = at > 0 and text[at - 1].spelling == bar
    is_same_name =
      follows_bar and word.spelling == bar and word.before is "" | " " | "-" | "'" | "’"
    if not is_same_name { joined.add(word.before + word.spelling) }
  }

  joined
}

// A heading such as "Name: Katya" may spell the name in a way that nobody typed in.
fn hide_labeled_name(line: Str) -> Text {
  (label, some(_)) = line.cut(':') else return line
  if name_labels.has(label.trim().lower_ascii()) { "{label}: {bar}" } else { line }
}

// An e-mail address or a handle often has a name run into it.
fn hide_addresses(line: Str) -> Text {
  var kept = "", rest = line
  while rest.bytes.find_in(address_bytes) is some(start) {
    end = rest.bytes.skip(start, address_bytes)
    run = rest[start..end]
    kept.add(rest[..start])
    if run.size > 1 and run.has('@') {
      kept.add(if run.ends_with(".") { "{bar}." } else { bar })
    } else {
      kept.add(run)
    }

    rest = rest[end..]
  }

  kept + rest
}
