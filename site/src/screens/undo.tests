// Tutors share the device, so a browser's undo mustn't bring back a name that has been cut.
import test_tabs { BrowserTab, css }
import ../rules/helpers { round_of }
import ../steps { begin_report, open_on, paste_essay, report_field, report_name }

with test_tabs

// Only Chromium has undo, and a question about layout moves a test there.
fn in_chromium() -> BrowserTab {
  tab = open_on(round_of([], []), "essays")
  _ = tab.bounding_box("Add essay")
  tab
}

fn expect_none_to_come_back(tab: BrowserTab, names: [Str], fields: [Str], presses: Int) {
  for key in ["ctrl+z", "ctrl+shift+z"] {
    for _ in 0..presses {
      tab.press(key)
      shown = tab.screen() + fields.map(field => tab.value(field)).join(" ")
      expect names.filter(name => shown.contains(name)) == []
    }
  }
}

test "undo and redo bring back no name from an essay, a comment or a report" {
  set_time_limit(240s)
  tab = in_chromium()
  paste_essay(tab, "Ana Ruiz", "Cars are bad. Ana")
  paste_essay(tab, "Pablo Diaz", "Buses are slow.")
  paste_essay(tab, "Zofia Nowak", "Bikes are cheap, says Katya.")
  names: List<Str> = ["Ana", "Ruiz", "Pablo", "Diaz", "Zofia", "Nowak"]
  fields: List<Str> = ["Student’s name", "Essay", "Comment"]
  expect_none_to_come_back(tab, names, fields[..2], 60)

  tab.click("Slate Otter")
  tab.type("Comment", "Pablo argues well.")
  tab.click("Save comment")
  expect_none_to_come_back(tab, names, fields, 60)

  expect tab.screen().contains("Katya")
  _ = report_name(tab, "Katya")
  expect_none_to_come_back(tab, names + ["Katya"], fields, 60)
}

// These are the ways in which a name can be typed into a field and then taken.
type Way =
  | essay
  | essay_after_a_refusal
  | comment
  | comment_that_changes_nothing
  | comment_that_is_replaced
  | comment_cut_by_a_report
  | draft_replaced_by_a_report
  | report

// Returns the fields that are then on the screen.
fn send_katya(tab: BrowserTab, way: Way, enter: fn(Str, Str)) -> List<Str> {
  if way is :essay | :essay_after_a_refusal {
    enter("Student’s name", "Katya")
    if way == :essay_after_a_refusal { tab.click("Add essay") }
    enter("Essay", "I am Katya.")
    tab.press_in("Student’s name", "enter")
    return ["Student’s name", "Essay"]
  }

  is_reported = way is :comment_cut_by_a_report | :draft_replaced_by_a_report | :report
  paste_essay(tab, if is_reported { "Ekaterina" } else { "Katya" }, "I am Katya.")
  tab.click("Amber Heron")
  comments: List<Str> = match way {
    :comment_that_changes_nothing => ["Katya is good.", "Katya is good."]
    :comment_that_is_replaced => ["Katya is good.", ""]
    :report => []
    else => ["Katya is good."]
  }

  for typed in comments {
    enter("Comment", typed)
    tab.press_in("Comment", "enter")
  }

  if way == :draft_replaced_by_a_report { enter("Comment", "Katya is very good.") }
  if not is_reported { return ["Student’s name", "Essay", "Comment"] }
  begin_report(tab)
  enter(report_field, "Katya")
  tab.press("enter")
  begin_report(tab)
  ["Student’s name", "Essay", "Comment", report_field]
}

test "however a name is entered and taken, undo and redo bring it back in no field" {
  set_time_limit(480s)
  (way, is_pasted) = (Way.all[each(0..Way.all.size)], each(false, true))
  tab = in_chromium()
  fields = send_katya(tab, way, (field, text) => {
    tab.type(field, if is_pasted { "" } else { text })
    if is_pasted { tab.paste(field, text) }
  })

  expect_none_to_come_back(tab, ["Katya"], fields, 12)
  if fields.has(report_field) { tab.click("Cancel") }
  if fields.has("Comment") {
    tab.focus("Comment")
    expect_none_to_come_back(tab, ["Katya"], fields[..3], 12)
  }
}

test "undo and redo work on what hasn't been sent, or has been refused" {
  set_time_limit(240s)
  (field, typed, button) = each(
    ("Student’s name", "Mei", "Add essay"),
    ("Essay", "Trams are quiet.", "Add essay"),
    ("Comment", "x".repeat(301), "Save comment"),
  )
  tab = in_chromium()
  paste_essay(tab, "Ana Ruiz", "Cars are bad.")
  if field == "Comment" {
    tab.click("Amber Heron")
    tab.type("Comment", "Good.")
    tab.click(button)
  }

  before = tab.value(field)
  tab.paste(field, typed)
  after = tab.value(field)
  expect after.contains(typed)
  for is_refused in [false, true] {
    if is_refused { tab.click(button) }
    expect tab.count(css("form .alert")) == if is_refused { 1 } else { 0 }
    tab.press_in(field, "ctrl+z")
    expect tab.value(field) == before
    tab.press("ctrl+shift+z")
    expect tab.value(field) == after
  }
}

test "the focus is where the next thing is typed, though the fields are new" {
  set_time_limit(120s)
  tab = in_chromium()
  tab.type("Essay", "Cars are bad.")
  tab.type("Student’s name", "Ana Ruiz")
  if each(true, false) { tab.press("enter") } else { tab.click("Add essay") }
  expect tab.is_focused("Student’s name")

  tab.click("Amber Heron")
  for typed in ["Good.", "Good.", "Very good."] {
    tab.type("Comment", typed)
    tab.press("enter")
    expect tab.is_focused("Comment")
  }

  tab.type("Comment", "Weak.")
  tab.click("Save comment")
  expect tab.is_focused("Save comment")
}
