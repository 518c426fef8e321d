// An essay goes by a code name, which its student keeps as they would a cloakroom ticket.

// The lists' sizes have no common factor, so every combination comes up before any is repeated.
const colors: List<Text> = [
  "Amber", "Slate", "Coral", "Ivory", "Olive", "Ruby", "Teal", "Hazel", "Indigo", "Bronze", "Pearl",
  "Jade", "Lilac", "Golden", "Navy", "Rusty", "Silver", "Plum", "Mossy", "Copper", "Violet",
  "Sandy", "Azure",
]

const animals: List<Text> = [
  "Heron", "Otter", "Lynx", "Finch", "Badger", "Moth", "Ibex", "Puffin", "Gecko", "Walrus",
  "Kestrel", "Hare", "Newt", "Bison", "Crane", "Lemur", "Owl", "Tapir", "Marten", "Seal", "Egret",
  "Yak", "Dormouse", "Falcon", "Quail", "Stoat", "Toucan", "Vole", "Zebra",
]

// The seed makes one round's code names differ from another's.
pub fn code_name(seed: u16, essay: Size) -> Text {
  place = Int(seed) + essay
  name = "{colors[place % colors.size]} {animals[place % animals.size]}"
  lap = essay / (colors.size * animals.size)
  if lap == 0 { name } else { "{name} {lap + 1}" }
}

expect code_name(0, 1) == "Slate Otter"
expect Set.of(List.filled_by(1500, essay => code_name(600, essay))).size == 1500
