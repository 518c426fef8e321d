// The tutors, who keep their places in a round even after they leave.
part of round

pub data Tutor { name: Text, has_left: Bool = false }

pub Tutor is Json

fn Tutor.is_called(self, name: Str) -> Bool { unicode.name_key(@name) == unicode.name_key(name) }

// A tutor who left and comes back is the same tutor, and has still seen what they saw.
pub fn Round.add_tutor(edit self, typed: Str) {
  name = unicode.words(typed).join(" ")
  if name.is_empty() { fail Refusal.no_tutor }
  if name.char_count() > longest_name { fail Refusal.long_name }
  match @tutors.find_where(tutor => tutor.is_called(name)) {
    some(place) if @tutors[place].has_left => @tutors[place] = Tutor { name }
    some(_) => fail Refusal.same_tutor
    none => @tutors.push(Tutor { name })
  }
}

// Their picks still count.
pub fn Round.remove_tutor(edit self, tutor: Size) {
  @tutors[tutor].has_left = true
  if @desk is some(desk) and desk.showing.tutor == tutor { @desk = none }
}

pub fn Round.tutor_names(self, tutors: [Size]) -> Text {
  tutors.sorted().map(tutor => @tutors[tutor].name).join(", ")
}
