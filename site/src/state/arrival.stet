// How the page came to be opened, and so what it opens with.
import browser
import json { Json }
import router
import ../rules/beads { Bead, Slots }
import ../rules/board { Board }
import ../rules/choices { Choice }
import ../rules/scale_link
import ../rules/voice { Voice }
import ./beads_link

pub const work_key = "work"

// What memory.stet saves for this tab, with the address that it was at.
pub data Work {
  address: Text,
  slots: Slots,
  voice: Voice,
  yours: Voice?,
  choice: Choice = Choice {},
}

pub Work is Json { is_saved = true }

// If the work isn't restored, the beads and the voice are the address's, or else the opening ones.
// Opening a link takes away the last link's scale, and a scale's link puts its own in that place.
table Arrival | restores_work: Bool | opens_link: Bool {
  scale_link  | true                | true
  reload      | true                | false
  history     | false               | false
  beads_link  | false               | true
  plain       | false               | false
}

live query: Text = router.url.cut('#').0.cut('?').1 else ""
pub live is_scale_link = scale_link.is_meant(@query)

fn arrival(left: Work) -> Arrival {
  // This comes first, so it counts as a scale's link even if it names beads too.
  if @is_scale_link { return :scale_link }

  // address.stet sees to it that the work's address isn't a link that would show something else.
  if left.address == router.url { return :reload }

  // Back or Forward has loaded another address anew. A page that they only wake doesn't arrive at
  // all, and catches up in memory.stet.
  if came_by_history() { return :history }
  if beads_link.is_meant { :beads_link } else { :plain }
}

fn came_by_history() -> Bool {
  entry = window.performance.get_entries_by_type("navigation").first() else return false
  entry.as<PerformanceNavigationTiming>()?.type == :back_forward
}

// A new tab has none.
fn saved_work() -> Work? { json.try_decode<Work>(try Storage.get(:session, work_key)) }

fn restored_work() -> Work? {
  work = try saved_work()
  if arrival(work).restores_work { work } else { none }
}

pub fn first_board() -> Board {
  if restored_work() is some(work) { return Board.restored(work.slots) }
  beads_link.read_board() else opening_board()
}

pub fn first_voice() -> Voice {
  restored_work()?.voice else beads_link.read_voice() else Voice.of(:strings)
}

// This stays with the tab, whatever links it opens.
pub fn last_yours() -> Voice? { saved_work()?.yours }

pub fn last_choice() -> Choice? { saved_work()?.choice }

pub fn last_address() -> Text? { saved_work()?.address }

pub fn first_choice() -> Choice {
  offered = scale_link.read(@query)
  work = saved_work() else return Choice {}.after_link(offered)
  if arrival(work).opens_link { work.choice.after_link(offered) } else { work.choice }
}

// The second bead starts on a hill, so the first thing that anyone sees is it rolling to a fifth.
fn opening_board() -> Board {
  var opening = Board()
  _ = opening.add(Bead { pitch: 0, hold: :pinned })
  _ = opening.add(Bead { pitch: 625 })
  opening
}
