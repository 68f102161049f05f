// Writes beads, notes and voices as short texts that fit in a link, and reads them back. Anyone can
// edit a link, so reading gives none for a text that's wrong in any way.
//
// Don't change how notes or voices are written, even to a spelling that reads back the same. The
// shelf's saved ids are made of it (shelf.id_of), so a kept scale could then be kept a second time.
import ./beads { Bead }
import ./board { Board }
import ./pitch { Pitch }
import ./voice { Bend, Level, Overtone, Preset, Stretch, Voice }

// Each bead's pitch, with a p before it if it's pinned, as in "p0_702".
pub fn write_beads(board: Board) -> Text {
  board.slots.filter_map(found => write_bead(try found)).join("_")
}

fn write_bead(bead: Bead) -> Text {
  if bead.hold == :pinned { "p{bead.pitch}" } else { "{bead.pitch}" }
}

pub fn read_beads(text: Str) -> Board? {
  var board = Board()
  if text.is_empty() { return board }
  for part in text.split('_') {
    pinned = part.strip_prefix("p")
    at = try Pitch.of(try (pinned else part).to_int())
    _ = try board.add(Bead { pitch: at, hold: if pinned is none { :loose } else { :pinned } })
  }

  board
}

// Each note's pitch, as in "0_702_1200".
pub fn write_notes(pitches: [Pitch]) -> Text { pitches.map(at => "{at}").join("_") }

pub fn read_notes(text: Str) -> List<Pitch>? {
  parts = text.split('_').list()
  if not parts.all(part => read_note(part) is not none) { return none }
  parts.map(part => read_note(part) else panic("each part is a note"))
}

pub fn read_note(text: Str) -> Pitch? { Pitch.of(try text.to_int()) }

// The preset's name. If it has been reshaped, that's followed by the stretch, and then by each
// overtone's level and bend, with an x before one that's removed, as in "bell_1260_80.0_x85.-20_…".
pub fn write_voice(voice: Voice) -> Text {
  if not voice.is_reshaped() { return voice.preset.name }
  "{voice.preset.name}_{voice.stretch}_{voice.overtones.map(write_overtone).join("_")}"
}

fn write_overtone(overtone: Overtone) -> Text {
  "{if overtone.is_removed { "x" } else { "" }}{overtone.level}.{overtone.bend}"
}

pub fn read_voice(text: Str) -> Voice? {
  claim every sent: Voice {
    if spells(text.parts('_'), sent) { result == sent }
  }

  prove every overtone: Overtone { read_overtone(write_overtone(overtone)) == overtone } by {
    overtone_reads_back(overtone)
  }

  parts = text.split('_').list()
  var found = Voice.of(try Preset.from_name(try parts.first()))
  if parts.size == 1 { return found }
  if parts.size != 2 + voice.overtone_count { return none }
  found.stretch = try Stretch.of(try parts[1].to_int())
  for index, part in parts[2..] {
    invariant every done in 0..index { read_overtone(parts[2 + done]) == found.overtones[done] }
    invariant Preset.from_name(parts[0]) == found.preset and parts[1].to_int() == found.stretch

    found.overtones[index] = try read_overtone(part)
  }

  found
}

// Whether these are the parts that a voice is written as.
spec fn spells(parts: [[u8]], sent: Voice) -> Bool {
  if parts.size == 1 {
    return parts[0] == sent.preset.name and not sent.is_reshaped()
  }

  parts.size == 2 + voice.overtone_count
    and parts[0] == sent.preset.name
    and parts[1] == "{sent.stretch}"
    and every index in 0..voice.overtone_count {
      parts[2 + index] == write_overtone(sent.overtones[index])
    }
}

fn read_overtone(text: Str) -> Overtone? {
  removed = text.strip_prefix("x")
  (level, some(bend)) = (removed else text).cut('.') else return none
  Overtone {
    level: try Level.of(try level.to_int()),
    bend: try Bend.of(try bend.to_int()),
    is_removed: removed is not none,
  }
}

// The rest of this file proves that notes and voices read back as they were written.
proof fn splits_back(parts: [Text]) {
  require parts.size > 0, every part in parts { not part.has('_') }
  claim parts.join("_").parts('_').size == parts.size
  claim every index in 0..parts.size { parts.join("_").parts('_')[index] == parts[index] }

  if parts.size > 1 { splits_back(parts[..parts.size - 1]) }
}

pub proof fn notes_read_back(pitches: [Pitch]) {
  require pitches.size > 0
  claim read_notes(write_notes(pitches)) == pitches

  splits_back(pitches.map(at => "{at}"))
}

proof fn overtone_reads_back(overtone: Overtone) {
  claim read_overtone(write_overtone(overtone)) == overtone
  claim not write_overtone(overtone).has('_')
}

proof fn preset_reads_back(preset: Preset) {
  claim Preset.from_name(preset.name) == preset
  claim not preset.name.has('_')
}

pub proof fn voice_reads_back(sent: Voice) {
  claim read_voice(write_voice(sent)) == sent

  preset_reads_back(sent.preset)
  parts_one(sent.preset.name, '_')
  spec written = sent.overtones.map(write_overtone)
  prove every index in 0..8 {
    read_overtone(written[index]) == sent.overtones[index] and not written[index].has('_')
  } by {
    overtone_reads_back(sent.overtones[index])
  }

  splits_back(written)
  parts_join(sent.preset.name, '_', "{sent.stretch}")
  parts_join("{sent.preset.name}_{sent.stretch}", '_', written.join("_"))
  prove spells(write_voice(sent).parts('_'), sent)
}
