import ../helpers { round_of, with_picks }

test "a copy is refused if its essay has other numbers" {
  var here = round_of([5], []), there = round_of([5], [])
  _ = here.add_essay("I am 12.", "Mei")
  _ = there.add_essay("I am 15.", "Mei")
  expect not open_over(edit here, there)
}

test "a copy is refused if its pairs were dealt to other tutors" {
  var here = with_picks(round_of([5, none, none], ["Ines", "Tom"]), [(0, 0, 1)])
  there = with_picks(round_of([5, none, none], ["Tom", "Ines"]), [(0, 0, 1)])
  expect not open_over(edit here, there)
}

test "a copy is refused if late essays went into it in another order" {
  var here = round_of([5], ["Ines"]), there = round_of([5], ["Ines"])
  _ = here.add_essay("I walk.", "Mei")
  _ = there.add_essay("I cycle.", "Omar")
  _ = there.add_essay("I walk.", "Mei")
  here = with_picks(here, [(0, 0, 1)])
  expect not open_over(edit here, with_picks(there, [(0, 0, 1)]))
}

test "a copy is refused if it lacks a cut, even of a name that it knows" {
  var here = round_on_show()
  _ = here.add_essay("I will sit.", "Will Tan")
  there = copy here
  here.report_name("will")
  expect not open_over(edit here, there)
}

type Change = paste(Text) | cut_out(Bool) | add_tutor(Text) | leave_and_return | set_aside

test "a later copy is taken, whatever has been done to it" (changes: [Change]) {
  var here = round_on_show(), there = round_on_show()
  for change in changes {
    match change {
      :paste(text) => _ = there.add_essay(text, "Kasia") catch _ { continue }
      :cut_out(is_school) => there.report_name(if is_school { "school" } else { "friend" })
      :add_tutor(name) => there.add_tutor(name) catch _ { continue }
      :leave_and_return => {
        there.remove_tutor(0)
        there.add_tutor("INES")
      }
      :set_aside => there.set_aside(0, true)
    }
  }

  expect open_over(edit here, there) and here == there
}
