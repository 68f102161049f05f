// A scale is a record of a landscape's valleys, with one for each key that it uses.
import json { Json }
import ./landscape { Landscape }
import ./pitch { Pitch }
import ./voice { Voice }

pub const key_count = 12

// Two valleys that are closer than this, in cents, would sound like one note on two keys.
pub const least_step = 25

// Key n plays `pitches[n]`. Nothing can change a Scale once it's made.
pub type Scale {
  pub readonly pitches: List<Pitch>,
  pub readonly root: Pitch,
  pub readonly voice: Voice,
}
  claim 1 <= @pitches.size <= key_count
  claim every key in 1..@pitches.size { @pitches[key] - @pitches[key - 1] >= least_step }

pub Scale is Json

// For notes that come from elsewhere, and needn't be valleys. Returns none if they break a limit.
pub fn Scale.of(pitches: [Pitch], root: Pitch, voice: Voice) -> Scale? {
  claim (result is not none) == (1 <= pitches.size <= key_count and is_spaced(pitches))
  claim if result is some(scale) {
    scale.pitches == pitches and scale.root == root and scale.voice == voice
  }

  if pitches.is_empty() or pitches.size > key_count { return none }
  for key in 1..pitches.size {
    if pitches[key] - pitches[key - 1] < least_step { return none }
  }

  Scale { pitches, root, voice }
}

// Returns none if there's no valley to capture.
pub fn Scale.capture(landscape: Landscape, voice: Voice) -> Scale? {
  claim (result is none) == not any at: Pitch { landscape.has_valley_at(at) }
  claim if result is some(scale) {
    every at in scale.pitches { landscape.has_valley_at(at) }
  }

  claim if result is some(scale) {
    every at: Pitch {
      if landscape.has_valley_at(at) { is_covered(landscape, scale.pitches, at) }
    }
  }

  // The keys get just the valleys that are labeled, with the same names and in the same voice.
  claim if result is some(scale) {
    scale.pitches == playable_valleys(landscape)
      and scale.root == landscape.root
      and scale.voice == voice
  }

  pitches = playable_valleys(landscape)
  if pitches.is_empty() { return none }
  Scale { pitches, root: landscape.root, voice }
}

// The valleys that a capture would take, in rising order. The deepest get the first claim on a key.
pub fn playable_valleys(landscape: Landscape) -> List<Pitch> {
  claim result.size <= key_count
  claim is_spaced(result)
  claim every at in result { landscape.has_valley_at(at) }

  claim every at: Pitch {
    if landscape.has_valley_at(at) { is_covered(landscape, result, at) }
  }

  deepest_first = landscape.valleys().sorted_by(at => -landscape.depth(at))
  var chosen = List<Pitch>()
  for index, valley in deepest_first {
    // Each valley goes into its place in the order, and never costs an earlier one its key.
    invariant is_spaced(chosen)
    invariant every at in deepest_first[..index] { is_covered(landscape, chosen, at) }
    invariant every at in chosen {
      every later in deepest_first[index..] { landscape.depth(at) >= landscape.depth(later) }
    }

    if has_room(chosen, valley) {
      chosen.insert(chosen.find_where(at => at > valley) else chosen.size, valley)
    }
  }

  chosen
}

spec fn is_spaced(pitches: [Pitch]) -> Bool {
  every key in 1..pitches.size { pitches[key] - pitches[key - 1] >= least_step }
}

// A valley has a key, or else it gave way to others that are at least as deep: either to one that's
// close by, or to enough of them to take every key.
spec fn is_covered(landscape: Landscape, chosen: [Pitch], valley: Pitch) -> Bool {
  depth = landscape.depth(valley)
  (chosen.size == key_count and every at in chosen { landscape.depth(at) >= depth })
    or any at in chosen {
      at - least_step < valley < at + least_step and landscape.depth(at) >= depth
    }
}

fn has_room(chosen: [Pitch], valley: Pitch) -> Bool {
  chosen.size < key_count and chosen.all(at => (at - valley).abs() >= least_step)
}
