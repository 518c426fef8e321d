// These explore the sample class, and pin its grades, its next pairs and their sides.
import test_tabs { BrowserTab, open_tab }
import ../rules/page_files
import ../rules/round { Round }
import ../rules/words
import ../steps { deal_pack, last_download, on_show, saved_round, take_step }

with test_tabs

fn exploring() -> BrowserTab {
  tab = open_tab("/")
  tab.click("Explore a sample class")
  tab
}

test "the sample's spreadsheet has every essay's grade, range, record and notes" {
  tab = exploring()
  tab.click("Download CSV")
  expect last_download(tab).lines()[1..] == [
    `Coral Lynx,C1+,C1 to C2,8,0,"Uncertain: never lost, above the examples",`,
    "Jade Hare,C1,,4,4,Graded example,",
    "Teal Ibex,B2+,B2 to B2+,12,5,,",
    "Olive Badger,B2,,12,10,Graded example,",
    "Bronze Walrus,B2,B1+ to B2,10,9,,",
    "Ivory Finch,B2,B1+ to B2,8,9,Divides tutors,",
    "Pearl Kestrel,B1+,B1+ to B2,9,9,,",
    "Hazel Puffin,B1,,10,12,Graded example,",
    "Amber Heron,B1,A2+ to B1,8,10,,",
    "Lilac Newt,B1,A2+ to B1,8,6,,",
    "Ruby Moth,A2+,A2 to B1,6,13,,",
    "Slate Otter,A2,,5,4,Graded example,",
    `Indigo Gecko,A1+,A1 to A2,0,9,"Uncertain: never won, below the examples",`,
    "Golden Bison,,,0,0,Not connected to a graded example,",
  ]
}

// Each pair is given by its code names, as A and then B.
fn pairs_in_a_pack(tab: BrowserTab, tutor: Str) -> List<Text> {
  some(:pack(pack)) = page_files.read(deal_pack(tab, tutor, 4)) else panic("that isn't a pack")
  round = saved_round(tab)
  code_names = pack.essays.map(
    body => round.code_name(round.bodies().find(body) else panic("it's in the round"))
  )
  pack.pairs.map(((left, right)) => "{code_names[left]} and {code_names[right]}")
}

test "two packs share out the late essay's pairs" {
  tab = exploring()
  tab.click("Compare")
  expect pairs_in_a_pack(tab, "Ines") == [
    "Olive Badger and Golden Bison",
    "Golden Bison and Hazel Puffin",
    "Amber Heron and Slate Otter",
    "Jade Hare and Golden Bison",
  ]
  expect pairs_in_a_pack(tab, "Tom") == [
    "Golden Bison and Slate Otter",
    "Ruby Moth and Indigo Gecko",
    "Golden Bison and Pearl Kestrel",
    "Lilac Newt and Slate Otter",
  ]
}

// A turn shows no code name, so the essay is found by how its text begins.
fn code_name_of(shown: Str, round: Round) -> Text {
  place = round.bodies().find_where(body => opening(body.text) == opening(shown))
  round.code_name(place else panic("it's in the round"))
}

fn opening(text: Str) -> List<Text> { words.split(text)[..10].map(word => word.spelling) }

// Ines, Tom and Priya each take a turn. They pass on every pair but Tom's last, where he presses
// that button.
fn pairs_in_three_turns(toms_last: Str) -> List<Text> {
  tab = exploring()
  tab.click("Compare")
  round = saved_round(tab)
  var pairs = List<Text>()
  for tutor in ["Ines", "Tom", "Priya"] {
    take_step(tab, "Start {tutor}’s turn")
    for _ in 0..5 {
      pairs.push(on_show(tab).map(shown => code_name_of(shown, round)).join(" and "))
      take_step(tab, if pairs.size == 10 { toms_last } else { "Pass" })
    }
  }

  pairs
}

test "the late essay rests once tutors have passed on it twice" {
  set_time_limit(120s)
  pairs = pairs_in_three_turns("Pass")
  for at, pair in pairs {
    expect pair.contains("Golden Bison") == (at + 1 is 1 | 2 | 10)
  }

  expect pairs[9] == "Golden Bison and Pearl Kestrel"
}

test "one pick ends the late essay's rests" {
  set_time_limit(120s)
  expect pairs_in_three_turns("A is stronger")[9..12] == [
    "Golden Bison and Pearl Kestrel",
    "Bronze Walrus and Golden Bison",
    "Olive Badger and Golden Bison",
  ]
}
