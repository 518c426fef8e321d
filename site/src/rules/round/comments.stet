// An essay's comment.
part of round

pub const longest_comment = 300

pub fn Essay.comment_text(self) -> Text { @comment?.text else "" }

pub fn Round.comments(self) -> List<Anonymous> { @essays.filter_map(essay => essay.comment) }

// Replaces the essay's comment, or removes it if this one is blank. Tutors read comments, so the
// students' names and any e-mail address are cut out.
pub fn Round.set_comment(edit self, essay: Size, typed: Str) {
  require essay < @essays.size
  claim succeeds == (unicode.grapheme_count(as_one_line(typed)) <= longest_comment)
  claim if fails { identical(self, old self) }

  // Nothing changes but this essay's comment.
  claim identical(self, Round { ..old self, essays: @essays })
  claim every place, was in old @essays {
    @essays[place]
      == if place == essay { Essay { ..was, comment: @essays[place].comment } } else { was }
  }

  // What's kept is what was typed, less any e-mail address and the names of the class.
  claim if succeeds {
    match @essays[essay].comment {
      some(kept) => not as_one_line(typed).is_empty()
        and kept.is_free_of(@students, :classmate)
        and anonymous.loses_only_names(
          addresses.without_mail(as_one_line(typed)),
          kept.text,
          @students,
          :classmate,
          Names(),
        )
      none => as_one_line(typed).is_empty()
    }
  }

  line = as_one_line(typed)
  if unicode.grapheme_count(line) > longest_comment { fail Refusal.long_comment }
  @essays[essay].comment = if line.is_empty() {
    none
  } else {
    Anonymous.of_comment(line, @students)
  }
}

// Pasted text may still have a line break that the field didn't take out.
fn as_one_line(typed: Str) -> Text {
  unicode
    .split_where(unicode.trim(typed), c => c is '\n'..='\r' | '\u{85}' | '\u{2028}' | '\u{2029}')
    .join(" ")
}
