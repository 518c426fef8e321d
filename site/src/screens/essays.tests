import test_tabs { css, role }
import ../rules/helpers { round_of }
import ../steps { open_on, paste_essay, report_name, saved_round }

with test_tabs

test "an essay is previewed, added and saved without its writer's name" {
  tab = open_on(round_of([], []), "essays")
  tab.type("Student’s name", "José García")
  tab.type("Essay", "I am jose and I cycle.")
  expect tab.texts(css(".preview p")) == ["I am and I cycle."]
  expect tab.count(css(".preview .hidden-name")) == 1
  tab.click("Add essay")
  tab.click("Copy code name")
  expect tab.copied() == "Amber Heron"
  expect tab.value("Student’s name") == "" and tab.value("Essay") == ""
  expect tab.stored(:unsent, "round")?.contains("I am █ and I cycle.") == true
  tab.reload()
  expect tab.texts(css(".pile h3")) == ["Amber Heron"]
}

test "a mistake is explained, and what was typed is kept" {
  tab = open_on(round_of([], []), "essays")
  tab.click("Add essay")
  expect tab.texts(css("form .alert")) == ["Paste the essay’s text first."]
  paste_essay(tab, "", "Cars are loud.")
  expect tab.has_text(css("form .alert"), "Type the student’s name")
  expect tab.value("Essay") == "Cars are loud."
  paste_essay(tab, "Mei", "Cars are loud.")
  paste_essay(tab, "Mei", "Cars are loud!")
  expect tab.texts(css("form .alert")) == ["This essay is already in the round."]
  expect tab.is_visible("Practice essays (1)")
}

test "a graded example fixes the scale, and the next essay isn't taken for another" {
  tab = open_on(round_of([], []), "essays")
  tab.type(css(".settings select"), "Bands 1 to 9, in halves")
  tab.type("Known grade", "Example graded 6.5")
  paste_essay(tab, "Omar", "Cars are loud.")
  paste_essay(tab, "Mei", "Trams are quiet.")
  expect tab.texts(css(".pile .badge")) == ["6.5"]
  expect tab.texts(css("section h2")) == ["Practice essays (1)", "Graded examples (1)"]
  expect tab.is_disabled(css(".settings select"))
}

test "a signed example is refused until its writer is named" {
  tab = open_on(round_of([], [], scale: :cefr), "essays")
  tab.type("Known grade", "Example graded B1")
  paste_essay(tab, "", "Cars are bad. Yours, Maria Lopez")
  expect saved_round(tab).essays.is_empty()
  expect tab.texts(css("form .alert"))
    == ["Type the name of the example’s writer, or tick “This example names no student”."]
  expect tab.value("Essay") == "Cars are bad. Yours, Maria Lopez"
    and tab.value("Known grade") == "4"
  tab.type("Student’s name", "Maria Lopez")
  tab.click("Add essay")
  expect saved_round(tab).essays.map(essay => essay.body.text) == ["Cars are bad. Yours, █"]
}

const tick = "This example names no student"

test "an example that names no student is taken with a tick, which isn't left for the next" {
  tab = open_on(round_of([], [], scale: :cefr), "essays")
  expect not tab.is_visible(tick)
  tab.type("Known grade", "Example graded B2")
  tab.click(tick)
  paste_essay(tab, "", "Trains are good.")
  expect tab.texts(css(".pile .badge")) == ["B2"] and not tab.is_visible(tick)
  tab.type("Known grade", "Example graded B1")
  expect not tab.is_checked(tick)
}

test "a tick doesn't let a practice essay in without a name" {
  tab = open_on(round_of([], []), "essays")
  tab.type("Known grade", "Example graded 7")
  tab.click(tick)
  tab.type("Known grade", "None: a practice essay")
  paste_essay(tab, "", "Trains are good.")
  expect tab.has_text(css("form .alert"), "Type the student’s name")
  expect saved_round(tab).essays.is_empty() and not tab.is_visible(tick)
}

test "a grade that was chosen on one scale isn't carried over to another" {
  tab = open_on(round_of([], []), "essays")
  tab.type("Known grade", "Example graded 7")
  tab.type(css(".settings select"), "Bands 1 to 9, in halves")
  expect tab.value("Known grade") == ""
}

test "a name in a half-filled form doesn't come back after a reload" {
  tab = open_on(round_of([], []), "essays")
  tab.type("Student’s name", "Mei")
  tab.type("Essay", "I am Mei.")
  tab.reload()
  expect tab.value("Student’s name") == "" and tab.value("Essay") == ""
}

test "a reported name is cut from an essay that's added after a reload" {
  tab = open_on(round_of([], []), "essays")
  paste_essay(tab, "Ekaterina Orlova", "Hi I am katya.")
  tab.click("Amber Heron")
  _ = report_name(tab, "katya")
  tab.click("Close")
  tab.reload()
  paste_essay(tab, "Pablo Diaz", "my friend katya says no.")
  expect saved_round(tab).essays.map(essay => essay.body.text)
    == ["Hi I am █.", "my friend █ says no."]
}

test "a reported everyday word that's typed with a capital is cut only where it has one" {
  (typed, count, first, second) = each(
    ("Will", "1 essay", "I will go. Yours, █", "Cars will vanish."),
    ("will", "2 essays", "I █ go. Yours, █", "Cars █ vanish."),
  )
  tab = open_on(round_of([], []), "essays")
  paste_essay(tab, "William Tan", "I will go. Yours, Will")
  paste_essay(tab, "Pablo Diaz", "Cars will vanish.")
  tab.click("Amber Heron")
  expect report_name(tab, typed) == "It will be cut from {count}. That can’t be undone."
  expect saved_round(tab).essays.map(essay => essay.body.text) == [first, second]
}

test "the task is shown above each pair" {
  tab = open_on(round_of([5, none], ["Ines"]), "essays")
  tab.type("The task that students were set", "Describe your street.")
  tab.click("Compare")
  tab.click("Start Ines’s turn")
  expect tab.texts(css(".task")) == ["Describe your street."]
}

test "the task is kept though its field never loses the focus" {
  tab = open_on(round_of([], []), "grades")
  tab.click("Essays")
  tab.type("The task that students were set", "Describe your street.")
  if each(true, false) { tab.back() } else { tab.reload() }
  expect saved_round(tab).task == "Describe your street."
}
