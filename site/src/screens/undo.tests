// Tutors share the device, so a browser's undo mustn't bring back a name that has been cut.
import test_tabs { BrowserTab, css }
import ../rules/helpers { round_of }
import ../steps { open_on, paste_essay }

with test_tabs

const report_field = "The name, as the essay spells it"

// Only Chromium has undo, and a question about layout moves a test there.
fn in_chromium() -> BrowserTab {
  tab = open_on(round_of([], []), "essays")
  _ = tab.bounding_box("Add essay")
  tab
}

fn expect_none_to_come_back(tab: BrowserTab, names: [Str], fields: [Str], presses: Int) {
  for key in ["ctrl+z", "ctrl+shift+z"] {
    for _ in 0..presses {
      tab.press(key)
      shown = tab.screen() + fields.map(field => tab.value(field)).join(" ")
      expect names.filter(name => shown.contains(name)) == []
    }
  }
}

test "undo and redo bring back no name from an essay, a comment or a report" {
  set_time_limit(240s)
  tab = in_chromium()
  paste_essay(tab, "Ana Ruiz", "Cars are bad. Ana")
  paste_essay(tab, "Pablo Diaz", "Buses are slow.")
  paste_essay(tab, "Zofia Nowak", "Bikes are cheap, says Katya.")
  names: List<Str> = ["Ana", "Ruiz", "Pablo", "Diaz", "Zofia", "Nowak"]
  fields: List<Str> = ["Student’s name", "Essay", "Comment"]
  expect_none_to_come_back(tab, names, fields[..2], 60)

  tab.click("Slate Otter")
  tab.type("Comment", "Pablo argues well.")
  tab.click("Save comment")
  expect_none_to_come_back(tab, names, fields, 60)

  expect tab.screen().contains("Katya")
  tab.click("I can see a name")
  tab.type(report_field, "Katya")
  tab.click("Cut it out")
  expect_none_to_come_back(tab, names + ["Katya"], fields, 60)
}
