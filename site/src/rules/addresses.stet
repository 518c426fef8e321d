// Cuts out e-mail addresses and handles, which often have a name run into them.
import unicode
import ./clean
import ./words { bar }

// An essay loses both kinds.
pub fn without_any(line: Str) -> Text { hide_addresses(line, is_address_or_handle) }

// A comment keeps a handle, since it's likely to be a tutor's.
pub fn without_mail(line: Str) -> Text { hide_addresses(line, is_mail_address) }

fn is_address_or_handle(run: Str) -> Bool { run.size > 1 and run.has('@') }

// It has a mailbox, and a host with a dot in it. So it isn't "@Ines.Garcia" or "me@3.30pm".
fn is_mail_address(run: Str) -> Bool {
  (_, some(host)) = unicode.trim_where(run, c => c == '@').cut('@') else return false
  (_, some(domain)) = host.cut('.') else return false
  not domain.starts_with(".") and domain.split('.').list().any(label => begins_with_letter(label))
}

fn begins_with_letter(text: Str) -> Bool {
  for c in text.chars { return unicode.is_letter(c) }
  false
}

fn hide_addresses(line: Str, is_address: pure fn(Str) -> Bool) -> Text {
  var kept = "", run = ""
  for c in line.chars {
    if may_be_in_address(c) {
      run.push_char(c)
    } else {
      kept.add(hide_if_address(run, is_address))
      kept.push_char(c)
      run.clear()
    }
  }

  kept + hide_if_address(run, is_address)
}

fn hide_if_address(run: Str, is_address: pure fn(Str) -> Bool) -> Text {
  if not is_address(run) { return run }
  if run.ends_with(".") { "{bar}." } else { bar }
}

// Where writing has no spaces, its letters would take the whole sentence with them.
fn may_be_in_address(c: Char) -> Bool {
  words.continues_word(c) or clean.is_hyphen(c) or c is '0'..='9' | '.' | '_' | '+' | '@'
}
