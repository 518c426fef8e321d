// This follows the example in README.md, so change the two together.
import test_tabs { css, open_tab }
import ../steps { on_show, paste_essay, take_step }

with test_tabs

// Every tutor ranks the essays in this order, which has the strongest first.
fn place_of(shown: Str) -> Size {
  ["Bikes", "Trains", "Buses", "Cars"].find_where(it => shown.starts_with(it))
    else panic("it's new")
}

test "a first class goes from pasting essays to reading their grades" {
  set_time_limit(120s)
  tab = open_tab("/")
  tab.click("Start with your own essays")
  tab.type(css(".settings select"), "Bands 1 to 9, in halves")
  var code_names = List<Text>()
  for (student, known_grade, text) in [
    ("Maria Lopez", "Example graded 5.0", "Cars is bad for city."),
    ("Omar Haddad", "Example graded 7.0", "Trains are cleaner than cars, although they cost more."),
    ("Pablo Diaz", "None: a practice essay", "Buses are slow, but I like them. Pablo"),
    ("Ana Ruiz", "None: a practice essay", "Bikes would thrive if our streets were safer."),
  ] {
    tab.type("Known grade", known_grade)
    paste_essay(tab, student, text)
    code_names.push(tab.texts(css(".ticket strong"))[0])
  }

  expect tab.count(css(".pile .hidden-name")) == 1 and not tab.screen().contains("Pablo")

  tab.click("Compare")
  for tutor in ["Ines", "Tom", "Priya"] {
    tab.type("Tutor’s name", tutor)
    tab.click("Add tutor")
  }

  for tutor in ["Ines", "Tom", "Priya"] {
    take_step(tab, "Start {tutor}’s turn")
    while on_show(tab) is [a, b] {
      take_step(tab, if place_of(a) < place_of(b) { "A is stronger" } else { "B is stronger" })
    }
  }

  tab.click("Grades")
  [cars, trains, buses, bikes] = code_names else panic("there are four")
  expect tab.texts(css("tbody tr")) == [
    "{bikes} 8.5 7.0 to 9.0 9–0 Uncertain: never lost",
    "{trains} 7.0 3–3 Graded example",
    "{buses} 6.0 5.5 to 7.0 3–6",
    "{cars} 5.0 0–6 Graded example",
  ]
}
