// A link to beads, as in "?beads=p0_702&voice=strings". Either part may be left out. A scale's link
// is in rules/scale_link.stet.
import router
import ../rules/board { Board }
import ../rules/scene
import ../rules/voice { Voice }

pub fn write(board: Board, voice: Voice) -> Href {
  "?beads={scene.write_beads(board)}&voice={scene.write_voice(voice)}"
}

// Whether the tab's address was meant as such a link, even if it's damaged.
pub live is_meant = router.query("beads") is not none or router.query("voice") is not none

// Each of these gives none if its part of the address is missing or damaged.
pub fn read_board() -> Board? { scene.read_beads(try router.query("beads")) }

pub fn read_voice() -> Voice? { scene.read_voice(try router.query("voice")) }
