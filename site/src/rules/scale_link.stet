// Writes a scale as a link's query, and reads it back. None of its parameters is one that a link to
// beads has.
import url
import ./names
import ./scale { Scale }
import ./scene
import ./shelf { Named }

data Fields { name: Text, notes: Text, root: Text, voice: Text }

pub fn write(sent: Named) -> Text { write_fields(fields_of(sent)) }

// Returns none for a link that's damaged.
pub fn read(query: Str) -> Named? { named_by(try read_fields(query)) }

// Whether this was meant as a scale's link, even if it's damaged.
pub fn is_meant(query: Str) -> Bool {
  query.split('&').list().any(part => part.cut('=').0 is "scale" | "notes")
}

fn fields_of(sent: Named) -> Fields {
  Fields {
    name: sent.name,
    notes: scene.write_notes(sent.scale.pitches),
    root: "{sent.scale.root}",
    voice: scene.write_voice(sent.scale.voice),
  }
}

fn named_by(fields: Fields) -> Named? {
  name = names.read(fields.name, []) catch _ { return none }
  pitches = try scene.read_notes(fields.notes)
  root = try scene.read_note(fields.root)
  Named { name, scale: try Scale.of(pitches, root, try scene.read_voice(fields.voice)) }
}

// The version comes last, since a link that's cut short could otherwise read as some other scale.
fn write_fields(fields: Fields) -> Text {
  "scale={fields.name.percent_encode()}&notes={fields.notes.percent_encode()}"
    + "&root={fields.root.percent_encode()}&timbre={fields.voice.percent_encode()}&v=1"
}

fn read_fields(query: Str) -> Fields? {
  parts = query.split('&').list()
  if not parts.has("v=1") { return none }
  Fields {
    name: try value(parts, "scale="),
    notes: try value(parts, "notes="),
    root: try value(parts, "root="),
    voice: try value(parts, "timbre="),
  }
}

// This refuses a broken escape, which a lenient reader would turn into a name that was never sent.
fn value(parts: [Str], start: Str) -> Text? {
  claim every index, part in parts {
    every text: Text {
      if part == start + text.bytes.url_coded()
          and every other in parts[..index] { not other.starts_with(start) } {
        result == text
      }
    }
  }

  prove every text: Text {
    text.bytes.url_coded().percent_decoded(true) == some(text.bytes)
  } by {
    url.decode_inverts_encode(text, true)
  }

  part = try parts.first_where(part => part.starts_with(start))
  (try part.strip_prefix(start)).percent_decode(plus_is_space: true)
}

// A scale's link gives back exactly that scale.
pub proof fn reads_back(sent: Named) {
  claim if write(sent) returns query {
    if read(query) returns found { found == sent }
  }

  fields_read_back(fields_of(sent))
  fields_name_it(sent)
}

proof fn fields_name_it(sent: Named) {
  claim if fields_of(sent) returns fields {
    if named_by(fields) returns found { found == sent }
  }

  scene.notes_read_back(sent.scale.pitches)
  scene.voice_reads_back(sent.scale.voice)
  prove names.read(sent.name, []) returns sent.name
}

// An encoded field has no &, so the query splits into just the parts that were joined.
proof fn fields_read_back(fields: Fields) {
  claim read_fields(write_fields(fields)) == fields

  url.decode_inverts_encode(fields.name, true)
  url.decode_inverts_encode(fields.notes, true)
  url.decode_inverts_encode(fields.root, true)
  url.decode_inverts_encode(fields.voice, true)
  spec name = "scale=" + fields.name.bytes.url_coded()
  spec notes = "notes=" + fields.notes.bytes.url_coded()
  spec root = "root=" + fields.root.bytes.url_coded()
  spec voice = "timbre=" + fields.voice.bytes.url_coded()
  prove not name.has('&') and not notes.has('&') and not root.has('&') and not voice.has('&')
  parts_join(name, '&', notes)
  parts_join(name + "&" + notes, '&', root)
  parts_join(name + "&" + notes + "&" + root, '&', voice)
  parts_join(name + "&" + notes + "&" + root + "&" + voice, '&', "v=1")
  prove write_fields(fields) == name + "&" + notes + "&" + root + "&" + voice + "&" + "v=1"
  prove write_fields(fields).parts('&') == [name, notes, root, voice, "v=1"]
  prove write_fields(fields).parts('&').find_where(part => part.starts_with("scale=")) == 0
  prove write_fields(fields).parts('&').find_where(part => part.starts_with("notes=")) == 1
  prove write_fields(fields).parts('&').find_where(part => part.starts_with("root=")) == 2
  prove write_fields(fields).parts('&').find_where(part => part.starts_with("timbre=")) == 3
}
