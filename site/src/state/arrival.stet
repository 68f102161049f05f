// What the page opens with.
import router
import ../rules/beads { Bead }
import ../rules/board { Board }
import ../rules/scene

pub fn first_board() -> Board { linked_board() else opening_board() }

fn linked_board() -> Board? { scene.read_beads(try router.query("beads")) }

// The second bead starts on a hill, so the first thing that anyone sees is it rolling to a fifth.
fn opening_board() -> Board {
  var opening = Board()
  _ = opening.add(Bead { pitch: 0, hold: :pinned })
  _ = opening.add(Bead { pitch: 625 })
  opening
}
