// A voice is the recipe for a tone: which overtones sound above its fundamental, and how loudly.
import json { Json }
import ./pitch

pub const overtone_count = 8
pub const full_level = 100
pub const widest_bend = 150
pub const least_stretch = 1080
pub const most_stretch = 1320

// The level at which an overtone comes back, if it has never had one or was turned right down.
const restored_level = 40

pub type Level = Int where 0 <= it <= full_level
pub type Bend = Int where -widest_bend <= it <= widest_bend
pub type OvertoneIndex = Int where 0 <= it < overtone_count

// How many cents wide an octave between overtones becomes. At 1200 nothing is stretched.
pub type Stretch = Int where least_stretch <= it <= most_stretch

// A preset gives each overtone's height in cents above the fundamental, and its level.
pub table Preset | label: Str | heights: [u16; 8]                                | levels: [u8; 8] {
  strings        | "Strings"  | [1200, 1902, 2400, 2786, 3102, 3369, 3600, 3804] | [85, 72, 60, 52, 44, 30, 0, 0]
  reed           | "Reed"     | [1200, 1902, 2400, 2786, 3102, 3369, 3600, 3804] | [0, 85, 0, 70, 0, 55, 0, 40]
  bell           | "Bell"     | [1200, 1516, 1902, 2400, 2834, 3102, 3360, 3660] | [80, 85, 35, 75, 40, 45, 0, 25]
  gong           | "Gong"     | [720, 1440, 1920, 2400, 2640, 3120, 3360, 3600]  | [70, 45, 65, 55, 35, 25, 0, 0]
  flute          | "Flute"    | [1200, 1902, 2400, 2786, 3102, 3369, 3600, 3804] | [35, 15, 0, 0, 0, 0, 0, 0]
}

// A removed overtone remembers its level, so that it can be put back.
pub data Overtone { level: Level, bend: Bend = 0, is_removed: Bool = false }

pub fn Overtone.heard_level(self) -> Level {
  if @is_removed { 0 } else { @level }
}

// Turning an overtone all the way down removes it, and turning it up brings it back.
pub fn Overtone.set_level(edit self, level: Level) {
  @is_removed = level == 0
  @level = if level == 0 { restored_level } else { level }
}

pub data Voice { preset: Preset, overtones: [Overtone; 8], stretch: Stretch = pitch.octave }

pub Voice is Json

// One sine wave of a tone, which is either its fundamental or an overtone.
pub data Partial { height: Int, level: Level }

pub fn Voice.of(preset: Preset) -> Voice {
  var overtones = [Overtone { level: 0 }; 8]
  for index, level in preset.levels { overtones[index].set_level(level) }
  Voice { preset, overtones }
}

pub fn Voice.is_reshaped(self) -> Bool { self != Voice.of(@preset) }

pub fn Voice.name(self) -> Text {
  if @is_reshaped() { "Reshaped {@preset.name}" } else { @preset.label }
}

// An overtone's cents above the fundamental, once it's stretched and bent. Keeping these whole
// means that two beads on the line can match their overtones exactly.
pub fn Voice.height(self, index: OvertoneIndex) -> Int {
  stretched = (Int(@preset.heights[index]) * @stretch + pitch.octave / 2) / pitch.octave
  stretched + @overtones[index].bend
}

// The fundamental and then each overtone, with a level of 0 for one that's removed.
pub fn Voice.partials(self) -> List<Partial> {
  var partials: List<Partial> = [Partial { height: 0, level: full_level }]
  for index, overtone in @overtones {
    partials.push(Partial { height: @height(index), level: overtone.heard_level() })
  }

  partials
}

pub fn Voice.audible_partials(self) -> List<Partial> {
  @partials().filter(partial => partial.level > 0)
}
