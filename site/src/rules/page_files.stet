// The three kinds of file that the page writes and opens, and how to tell them apart.
import json { Json }
import ./hash
import ./packs { Pack, Reply }
import ./round { Round }

pub type PageFile = round(Round) | pack(Pack) | reply(Reply)

// Packs and replies are sent between people. `check` notices damage on the way, but not forgery.
type Sent = pack(Pack) | reply(Reply)
data Envelope { sent: Sent, check: u32 }

Sent is Json { reply as "answers" }
Envelope is Json { is_saved = true }

fn check_of(sent: Sent) -> u32 { hash.of(json.encode(sent)) }

fn seal(take sent: Sent) -> Text { json.encode(Envelope { check: check_of(sent), sent }) }

pub fn of_pack(pack: Pack) -> Text { seal(:pack(pack)) }

pub fn of_reply(reply: Reply) -> Text { seal(:reply(reply)) }

// Returns none if it's damaged, or isn't one of this page's.
pub fn read(text: Str) -> PageFile? {
  if json.try_decode<Round>(text) is some(round) { return :round(round) }
  Envelope { sent, check } = try json.try_decode<Envelope>(text)
  if check != check_of(sent) { return none }
  match sent {
    :pack(pack) => :pack(pack)
    :reply(reply) => :reply(reply)
  }
}

pub fn PageFile.where_it_belongs(self) -> Str {
  match self {
    :round(_) => "That’s a saved round. It belongs in “Open a saved round”, in the Round menu."
    :pack(_) => "That’s a pack to mark. It belongs in “Open a pack”, in the Round menu."
    :reply(_) => "That’s a file of answers. It belongs in “Bring in picks”, on Compare."
  }
}
