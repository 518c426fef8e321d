// Adding a round's essays, grading its examples and setting essays aside.
part of round

pub data Essay {
  body: Anonymous,

  // A hash of the text as it was pasted. In a saved round it may be of the old kind, which leaves
  // out digits and accents, so a new essay is compared with it by `Pasted.is_pasted_again`.
  fingerprint: u32,
  known_grade: Grade? = none,  // A graded example has one.
  is_set_aside: Bool = false,
  comment: Anonymous? = none,
}

pub Essay is Json

pub fn Essay.is_example(self) -> Bool { @known_grade is not none }

pub fn Round.code_name(self, essay: Size) -> Text { code_names.code_name(@seed, essay) }

// The essay as it would be kept, and as tutors would see it.
pub fn Round.anonymize(self, text: Str, student: Str) -> Anonymous {
  if student.char_count() > longest_name { fail Refusal.long_name }
  Anonymous.of(text, Names.of(student), @students)
}

pub fn Round.bodies(self) -> List<Anonymous> { @essays.map(essay => essay.body) }

// Returns the new essay's place. A graded example that names no student, such as one from a
// handbook, needs no name, but whoever pastes it has to say so.
pub fn Round.add_essay(
  edit self,
  text: Str,
  student: Str,
  known_grade: Grade? = none,
  names_no_student: Bool = false,
) -> Size {
  claim if fails { identical(self, old self) }
  claim if succeeds { result == old @essays.size and @essays.size == result + 1 }

  // What's kept is what was pasted, less the writer's name and those of the class so far.
  claim if succeeds {
    added = @essays[result]
    uncut = anonymous.without_headings_or_addresses(text)
    added.body.is_free_of(Names.of(student), :writer)
      and added.body.is_free_of(old @students, :classmate)
      and anonymous.loses_only_names(
        uncut,
        added.body.text,
        Names.of(student),
        :writer,
        old @students,
      )
      and added.known_grade == known_grade
      and not added.is_set_aside
      and added.comment is none
  }

  claim if succeeds { has_cut_out(Names.of(student), :classmate, old self, self) }

  // It's taken unless it's blank, has no usable name or grade, or is already there.
  claim succeeds
    == (student.char_count() <= longest_name
      and words.has_letters(text)
      and (known_grade else 0) <= @scale.top
      and (not Names.of(student).is_empty() or (known_grade is not none and names_no_student))
      and every essay in old @essays {
        kept = Anonymous.of(text, Names.of(student), old @students)
        not Pasted.of(text, kept).is_pasted_again(essay) and as_read(essay.body) != as_read(kept)
      })

  body = @anonymize(text, student)
  paste = Pasted.of(text, body)
  writer = Names.of(student)
  if not words.has_letters(text) { fail Refusal.no_text }
  if writer.is_empty() and known_grade is none { fail Refusal.no_student }
  if writer.is_empty() and not names_no_student { fail Refusal.no_writer }
  if (known_grade else 0) > @scale.top { fail Refusal.off_the_scale }
  if paste.is_among(@essays) { fail Refusal.same_essay }

  for edit essay in @essays { essay.hide(writer, :classmate) }
  @students.add(writer)
  @essays.push(Essay { body, fingerprint: paste.fingerprint, known_grade })
  @essays.size - 1
}

pub fn Round.set_known_grade(edit self, essay: Size, grade: Grade?) {
  if (grade else 0) > @scale.top { fail Refusal.off_the_scale }
  @essays[essay].known_grade = grade
}

// An essay is never deleted, or pasting it again would bring back pairs that tutors have seen.
pub fn Round.set_aside(edit self, essay: Size, is_set_aside: Bool) {
  @essays[essay].is_set_aside = is_set_aside
  if @desk is some(desk) and not @is_in_play(desk.showing.pair) { @desk = none }
}

pub fn Round.has_examples(self) -> Bool { @essays.any(essay => essay.is_example()) }

pub fn Round.set_scale(edit self, scale: Scale) {
  if @has_examples() { fail Refusal.scale_in_use }
  @scale = scale
}
