// The shelf of kept scales. Each is saved by itself, so that no tab ever writes out a whole shelf
// that lacks what another has just kept.
import json { Json }
import ./names { Name }
import ./scale { Scale }
import ./scene

pub data Named { name: Name, scale: Scale }
pub Named is Json

// What's saved. A scale with a higher place comes later on the shelf.
pub data Kept { place: Int, name: Name, scale: Scale }
pub Kept is Json

// What's shown.
pub data Entry { key id: Text, name: Name, scale: Scale }

// A scale is saved under its own notes, root and voice. So two tabs that keep the same one at once
// make one copy, and two that keep different ones can't write over each other.
pub fn id_of(scale: Scale) -> Text {
  "{scene.write_notes(scale.pitches)}~{scale.root}~{scene.write_voice(scale.voice)}"
}

// Two tabs can take one name before they hear of each other, and then the later scale is numbered.
pub fn listed(saved: Map<Text, Kept>) -> List<Entry> {
  // Every saved scale is listed as it was saved, and nothing else is.
  claim result.size == saved.size
  claim every entry in result { saved.get(entry.id)?.scale == entry.scale }
  claim every id, _ in saved {
    any entry in result { entry.id == id }
  }

  claim has_distinct_names(result)

  var entries = List<Entry>(), taken = Set<Text>()
  for id in saved.keys().sorted_by(id => (saved.get(id)?.place else 0, id[..])) {
    invariant every entry in entries { taken.has(names.key_of(entry.name)) }

    kept = saved.get(id) else panic("it's one of the keys")
    name = names.free(kept.name, taken)
    taken.add(names.key_of(name))
    entries.push(Entry { id, name, scale: kept.scale })
  }

  entries
}

spec fn has_distinct_names(entries: [Entry]) -> Bool {
  every later in 0..entries.size {
    every earlier in 0..later {
      names.key_of(entries[earlier].name) != names.key_of(entries[later].name)
    }
  }
}

// What to save for a scale that isn't on the shelf yet.
pub fn at_end(saved: Map<Text, Kept>, offered: Named) -> Kept {
  claim result.scale == offered.scale
  claim every _, other in saved { other.place < result.place }

  taken = Set.of(listed(saved).map(entry => names.key_of(entry.name)))
  Kept {
    place: (saved.values().map(other => other.place).max() else 0) + 1,
    name: names.free(offered.name, taken),
    scale: offered.scale,
  }
}
