import json
import test_tabs { BrowserTab, css, open_tab, wait }
import ../rules/helpers { round_of, small_class, with_picks }
import ../steps {
  begin_report, finish_report, on_show, open_on, report_field, saved_round, take_step,
}

with test_tabs

fn in_a_turn() -> BrowserTab {
  tab = open_on(round_of([5, none, none, none], ["Ines", "Tom"]), "compare")
  take_step(tab, "Start Ines’s turn")
  tab
}

fn winners(tab: BrowserTab) -> List<Text> {
  kept = saved_round(tab)
  kept.picks().map(pick => kept.essays[pick.winner].body.text)
}

test "each button and key gives the win to the essay on its side" {
  tab = in_a_turn()
  var expected = List<Text>()
  for (button, side) in [("A is stronger", 0), ("B is stronger", 1)] {
    expected.push(on_show(tab)[side])
    take_step(tab, button)
  }

  for (key, side) in [("left", 0), ("right", 1)] {
    expected.push(on_show(tab)[side])
    tab.press(key)
    wait(1s)
  }

  expect tab.is_visible("Ines’s turn, pair 5 of 5")
  tab.press("p")
  expect winners(tab) == expected
  expect tab.texts(css(".tutors p")) == ["4 picks · 1 pair unseen", "0 picks · 6 pairs unseen"]
  expect tab.texts(css(".next h2")) == ["Tom"]
}

test "a pair that a tutor walked away from never comes back to them" {
  tab = open_on(round_of([5, none, none, none], ["Ines"]), "compare")
  var seen = Set<List<Text>>()
  for length in [5, 5, 4, 3, 2, 1] {
    take_step(tab, "Start Ines’s turn")
    expect seen.add(on_show(tab).sorted()) and tab.is_visible("Ines’s turn, pair 1 of {length}")
    take_step(tab, "Pass and end turn")
    tab.reload()
  }

  expect tab.is_disabled("Start Ines’s turn")
  expect tab.has_text(css(".alert"), "Every tutor has seen every pair.")
}

test "a reload leaves the turn where it was" {
  tab = in_a_turn()
  pair = on_show(tab)
  tab.reload()
  expect on_show(tab) == pair and tab.is_visible("Ines’s turn, pair 1 of 5")
}

test "a double click, a held key and a key on another screen judge nothing unread" {
  tab = in_a_turn()
  tab.double_click("A is stronger")
  wait(250ms)
  tab.click("A is stronger")
  wait(1s)
  tab.key_down("left")
  wait(1s)
  tab.key_repeat("left")
  tab.key_up("left")
  tab.click("Essays")
  tab.press("left")
  expect winners(tab).size == 2
}

test "a slip is corrected without showing its pair again" {
  tab = in_a_turn()
  first = on_show(tab)
  take_step(tab, "A is stronger")
  second = on_show(tab)
  tab.click("Change it to B")
  expect winners(tab) == [first[1]] and tab.is_visible("Ines picked B in the last pair.")
  tab.click("Take it back")
  expect winners(tab).is_empty() and on_show(tab) == second
}

test "two tabs share one turn, and lose none of each other's picks" {
  tab = in_a_turn()
  other = open_tab("/?screen=compare")
  tab.click("A is stronger")
  other.click("B is stronger")
  expect winners(tab).size == 2 and on_show(tab) == on_show(other)
}

test "a pick can't be changed once another tab has replaced its round" {
  tab = in_a_turn()
  take_step(tab, "A is stronger")
  expect tab.is_visible("Take it back")
  similar = with_picks(round_of([2, none, none, none], ["Owen"]), [(0, 0, 1), (0, 0, 2), (0, 0, 3)])
  other = if each(true, false) { similar } else { round_of([], []) }
  tab.store(:unsent, "round", json.encode(other))
  expect not tab.is_visible("Take it back")
}

test "tutors are added once, and keep their picks if they leave and come back" {
  tab = in_a_turn()
  take_step(tab, "A is stronger")
  take_step(tab, "Pass and end turn")
  tab.type("Tutor’s name", "Ines")
  tab.click("Add tutor")
  expect tab.is_visible("There’s already a tutor with that name.")
  tab.click("Remove Ines")
  expect tab.texts(css(".tutors h2")) == ["Tom"]
  tab.click("Add tutor")
  expect tab.texts(css(".tutors p"))[0] == "1 pick · 4 pairs unseen"
}

// Returns the refusal, if there is one.
fn add_tutor(tab: BrowserTab, name: Str) -> List<Text> {
  tab.type("Tutor’s name", name)
  tab.click("Add tutor")
  tab.texts(css("form [role=alert]"))
}

test "a tutor's name has up to 80 letters, and its spacing and case don't make it another" {
  tab = open_on(round_of([], []), "compare")
  expect add_tutor(tab, "a".repeat(81)) == ["That’s too long for a name."]
  expect add_tutor(tab, "a".repeat(80)).is_empty()
  expect add_tutor(tab, "  Ana   Maria ").is_empty()
  expect add_tutor(tab, "ana maria") == ["There’s already a tutor with that name."]
  expect tab.texts(css(".tutors h2")) == ["a".repeat(80), "Ana Maria"]

  // A page runs spaces together as it draws them, so this looks at what's kept too.
  expect saved_round(tab).tutors[1].name == "Ana Maria"
}

test "the screen says what a round still lacks" {
  expect open_on(round_of([3, 7], ["Ines"]), "compare")
    .has_text(css(".alert"), "nothing to compare")
  expect open_on(round_of([none, none], []), "compare").has_text(css(".alert"), "graded example")
}

test "a turn shows no name, code name or grade, and a nickname that got through can be cut" {
  var class = round_of([], ["Ines"])
  _ = class.add_essay("I am Philippa, or Pip.", "Philippa Marsh")
  _ = class.add_essay("Omar sits by pip and Philippa.", "Omar Aziz", known_grade: 7)
  tab = open_on(class, "compare")
  take_step(tab, "Start Ines’s turn")
  expect ["Philippa", "Omar", "Heron", "Otter", "7"].all(word => not tab.screen().contains(word))
  begin_report(tab)
  tab.type(report_field, "Pi")
  expect tab.is_visible("No essay has that name.") and tab.is_disabled("Cut it out")
  tab.press("p")
  expect finish_report(tab, "Pip") == "It will be cut from 2 essays. That can’t be undone."
  expect on_show(tab).sorted() == ["I am , or .", "sits by and ."]
}

test "keys that are meant for the menu judge nothing" {
  tab = in_a_turn()
  tab.click("Round")
  tab.press(each("left", "right", "p"))
  expect tab.is_visible("Ines’s turn, pair 1 of 5")
}

test "between turns, the screen counts the grades that are settled" {
  tab = open_on(small_class(), "compare")
  expect tab.texts(css(".tally"))[0].starts_with("1 settled, 1 uncertain, and 2 with no grade yet.")
  other = open_on(with_picks(small_class(), [(1, 2, 4)]), "compare")
  expect other.texts(css(".tally"))[0]
    .starts_with("1 settled, 3 uncertain, and 0 with no grade yet.")
  expect other.count(css(".meter .settled")) == 1 and other.count(css(".meter .graded")) == 4
}
