// The page's one hash, which is FNV-1a. It hides a word from someone who reads it, but not from one
// who guesses.
//
// Saved rounds and files depend on it, so it must never change. They have hashes of students' names
// and of essays as they were pasted. A pack or a file of answers is checked by one, and one decides
// which side each essay of a pack is on.
pub fn of(text: Str) -> u32 {
  var state: u32 = 0x811c9dc5
  for byte in text.bytes { state = (state ^ byte) *% 0x01000193 }
  state
}

expect of("") == 0x811c9dc5 and of("foobar") == 0xbf9cf968
