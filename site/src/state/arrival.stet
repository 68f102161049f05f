// What the page opens with. At the address where this tab left its work, or at a scale's link,
// that's the work. Anywhere else it's what the link says, or the opening scene.
import browser
import json { Json }
import router
import ../rules/beads { Bead, Slots }
import ../rules/board { Board }
import ../rules/choices { Choice }
import ../rules/scale_link
import ../rules/scene
import ../rules/voice { Voice }

pub const work_key = "work"

pub data Work {
  address: Text,
  slots: Slots,
  voice: Voice,
  yours: Voice?,
  choice: Choice = Choice {},
}

pub Work is Json { is_saved = true }

live query: Text = router.url.cut('#').0.cut('?').1 else ""
pub live is_scale_link = scale_link.is_meant(@query)
pub live is_scene_link = router.query("beads") is not none or router.query("voice") is not none

fn saved_work() -> Work? { json.try_decode<Work>(try Storage.get(:session, work_key)) }

fn work_left_here() -> Work? {
  work = try saved_work()
  if work.address == router.url or @is_scale_link { work } else { none }
}

pub fn first_board() -> Board {
  if work_left_here() is some(work) { return Board.restored(work.slots) }
  linked_board() else opening_board()
}

pub fn first_voice() -> Voice {
  work_left_here()?.voice else linked_voice() else Voice.of(:strings)
}

// This stays with the tab, whatever links it opens.
pub fn last_yours() -> Voice? { saved_work()?.yours }

pub fn last_choice() -> Choice? { saved_work()?.choice }

pub fn last_address() -> Text? { saved_work()?.address }

pub fn first_choice() -> Choice {
  last = last_choice() else Choice {}
  if @is_scale_link { return last.after_link(scale_link.read(@query)) }
  if last.linked is none or not @is_scene_link or work_left_here() is not none { return last }
  if came_by_history() { last } else { last.after_link(none) }
}

// Back and Forward may load a page anew, but that isn't opening its link.
fn came_by_history() -> Bool {
  entry = window.performance.get_entries_by_type("navigation").first() else return false
  entry.as<PerformanceNavigationTiming>()?.type == :back_forward
}

fn linked_board() -> Board? { scene.read_beads(try router.query("beads")) }

fn linked_voice() -> Voice? { scene.read_voice(try router.query("voice")) }

// The second bead starts on a hill, so the first thing that anyone sees is it rolling to a fifth.
fn opening_board() -> Board {
  var opening = Board()
  _ = opening.add(Bead { pitch: 0, hold: :pinned })
  _ = opening.add(Bead { pitch: 625 })
  opening
}
