// Cutting a name out of the essays and comments that a round already has.
part of round

// Cuts a name that got through, such as a nickname, out of every essay and comment.
pub fn Round.report_name(edit self, name: Str) {
  claim succeeds == (name.char_count() <= longest_name)
  claim if succeeds {
    has_cut_out(Names.of(name), :reported(NameReport.of(name)), old self, self)
  }

  if name.char_count() > longest_name { fail Refusal.long_name }
  @take_report(NameReport.of(name))
}

pub fn Round.take_report(edit self, report: NameReport) {
  claim has_cut_out(report.name, :reported(report), old self, self)

  suspicion = Suspicion.reported(report)
  for edit essay in @essays { essay.hide(report.name, suspicion) }
  @students.add(report.name)
}

fn Essay.hide(edit self, name: Names, suspicion: Suspicion) {
  @body.hide(name, suspicion)
  if edit @comment is some(comment) { comment.hide(name, suspicion) }
}

// The name, and no other word, has gone from the essays and comments so far, and will be looked for
// in later ones.
spec fn has_cut_out(name: Names, suspicion: Suspicion, before: Round, after: Round) -> Bool {
  (every folded: Text {
    after.students.has(folded) == (before.students.has(folded) or name.has(folded))
  })
    and every place, essay in before.essays {
      after.essays.get(place) is some(now)
        and now.body.is_free_of(name, suspicion)
        and anonymous.loses_only_names(essay.body.text, now.body.text, name, suspicion, Names())
        and match essay.comment {
          some(was) => now.comment is some(comment)
            and comment.is_free_of(name, suspicion)
            and anonymous.loses_only_names(was.text, comment.text, name, suspicion, Names())
          none => now.comment is none
        }
    }
}

// The name has gone from the essays and comments so far, and will be looked for in later ones.
pub spec fn Round.is_rid_of(self, report: NameReport) -> Bool {
  (every essay in @essays { essay.body.is_free_of(report.name, :reported(report)) })
    and (every essay in @essays {
      if essay.comment is some(comment) { comment.is_free_of(report.name, :reported(report)) }
    })
    and every folded: Text { @students.has(folded) or not report.name.has(folded) }
}

pub spec fn no_essay_has_a_name(essays: [Essay], students: Names) -> Bool {
  every essay in essays { is_nameless(essay.body, students) }
}

pub spec fn no_comment_has_a_name(essays: [Essay], students: Names) -> Bool {
  every essay in essays {
    if essay.comment is some(comment) { is_nameless(comment, students) }
  }
}

// It has no word of a name that's been typed or reported, unless that's an everyday word or a
// Chinese character. A name's initials aren't among its words.
spec fn is_nameless(writing: Anonymous, students: Names) -> Bool {
  every spelling: Text {
    if words.has_word(writing.text, spelling)
        and students.has(clean.without_case_or_accents(spelling)) {
      everyday.has(spelling) or words.is_chinese(spelling)
    }
  }
}
