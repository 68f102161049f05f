// Writes the beads and the voice as short texts that fit in a link, and reads them back. Anyone can
// edit a link, so reading gives none for a text that's wrong in any way.
import ./beads { Bead }
import ./board { Board }
import ./pitch { Pitch }
import ./voice { Bend, Level, Overtone, Preset, Stretch, Voice }

// Each bead's pitch, with a p before it if it's pinned, as in "p0_702".
pub fn write_beads(board: Board) -> Text {
  board.slots.filter_map(found => write_bead(try found)).join("_")
}

fn write_bead(bead: Bead) -> Text {
  if bead.hold == :pinned { "p{bead.pitch}" } else { "{bead.pitch}" }
}

pub fn read_beads(text: Str) -> Board? {
  var board = Board()
  if text.is_empty() { return board }
  for part in text.split('_') {
    pinned = part.strip_prefix("p")
    at = try Pitch.of(try (pinned else part).to_int())
    _ = try board.add(Bead { pitch: at, hold: if pinned is none { :loose } else { :pinned } })
  }

  board
}

// The preset's name. If it has been reshaped, that's followed by the stretch, and then by each
// overtone's level and bend, with an x before one that's removed, as in "bell_1260_80.0_x85.-20_…".
pub fn write_voice(voice: Voice) -> Text {
  if not voice.is_reshaped() { return voice.preset.name }
  "{voice.preset.name}_{voice.stretch}_{voice.overtones.map(write_overtone).join("_")}"
}

fn write_overtone(overtone: Overtone) -> Text {
  "{if overtone.is_removed { "x" } else { "" }}{overtone.level}.{overtone.bend}"
}

pub fn read_voice(text: Str) -> Voice? {
  parts = text.split('_').list()
  var found = Voice.of(try Preset.from_name(try parts.first()))
  if parts.size == 1 { return found }
  if parts.size != 2 + voice.overtone_count { return none }
  found.stretch = try Stretch.of(try parts[1].to_int())
  for index, part in parts[2..] { found.overtones[index] = try read_overtone(part) }
  found
}

fn read_overtone(text: Str) -> Overtone? {
  removed = text.strip_prefix("x")
  (level, some(bend)) = (removed else text).cut('.') else return none
  Overtone {
    level: try Level.of(try level.to_int()),
    bend: try Bend.of(try bend.to_int()),
    is_removed: removed is not none,
  }
}
