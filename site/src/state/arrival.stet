// What the page opens with. At the address where this tab left its work, that's the work. Anywhere
// else it's what the link says, or the opening scene.
import json { Json }
import router
import ../rules/beads { Bead, Slots }
import ../rules/board { Board }
import ../rules/scene
import ../rules/voice { Voice }
import ./choice { Source }

pub const work_key = "work"

pub data Work { address: Text, slots: Slots, voice: Voice, yours: Voice?, source: Source = :latest }
pub Work is Json { is_saved = true }

fn saved_work() -> Work? { json.try_decode<Work>(try Storage.get(:session, work_key)) }

fn work_left_here() -> Work? {
  work = try saved_work()
  if work.address == router.url { work } else { none }
}

pub fn first_board() -> Board {
  if work_left_here() is some(work) { return Board.restored(work.slots) }
  linked_board() else opening_board()
}

pub fn first_voice() -> Voice {
  work_left_here()?.voice else linked_voice() else Voice.of(:strings)
}

// This stays with the tab, whatever links it opens.
pub fn last_yours() -> Voice? { saved_work()?.yours }

pub fn last_source() -> Source { saved_work()?.source else :latest }

fn linked_board() -> Board? { scene.read_beads(try router.query("beads")) }

fn linked_voice() -> Voice? { scene.read_voice(try router.query("voice")) }

// The second bead starts on a hill, so the first thing that anyone sees is it rolling to a fifth.
fn opening_board() -> Board {
  var opening = Board()
  _ = opening.add(Bead { pitch: 0, hold: :pinned })
  _ = opening.add(Bead { pitch: 625 })
  opening
}
