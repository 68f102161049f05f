import ./pitch { Pitch }
import ./voice { Voice }

const gong = "scale=Sl%C3%A9ndro%20%26%205%20%231%3F&notes=0_240_335&root=0&timbre=gong&v=1"

test "a link spells out the name, the notes, the root and the voice" {
  scale = Scale.of([0, 240, 335], 0, Voice.of(:gong)) else panic("it's a scale")
  expect write(Named { name: "Sléndro & 5 #1?", scale }) == gong
  expect read(each(gong, gong.replace("%20", "+"), "ref=chat&{gong}&more"))
    == Named { name: "Sléndro & 5 #1?", scale }
}

test "a link reads back whole, and offers nothing if it's cut short" (
  typed: Text,
  notes: List<Pitch>,
  root: Pitch,
  voice: Voice,
  cut: u16,
) {
  name = names.read(typed, []) catch _ { names.Name("100% + &v=1") }
  spaced = Set.of(notes.map(at => Pitch(at.floor_div(25) * 25)) + [Pitch(0)]).keys().sorted()
  sent = Named { name, scale: Scale.of(spaced.first_items(12), root, voice) else panic("spaced") }
  query = write(sent)
  expect is_meant(query) and read(query) == sent
  expect read(query[..cut % query.size]) is none
}

fn notes_read(notes: Str) -> List<Pitch>? { read(gong.replace("0_240_335", notes))?.scale.pitches }

test "notes are held to a scale's limits on count, range, order and spacing" {
  twelve = List.filled_by(12, key => Pitch(key * 25))
  expect notes_read("-200_1600") == [-200, 1600] and notes_read("7") == [7]
  expect notes_read(scene.write_notes(twelve)) == twelve
  thirteen = "{scene.write_notes(twelve)}_300"
  expect notes_read(each("0_24", "240_0", "0_0", "0_1601", "-201", thirteen, "", "0_", "1.5"))
    is none
}

test "a link with a bad name, root, voice or version is damaged" {
  name = "Sl%C3%A9ndro%20%26%205%20%231%3F"
  (right, wrong) = each(
    (name, ""),
    (name, "%20%20"),
    (name, "a".repeat(41)),
    (name, "two%0Alines"),
    ("%C3%A9", "%E9"),
    ("%3F", "%3"),
    ("scale=", "name="),
    ("root=0", "root=1601"),
    ("&root=0", ""),
    ("gong", "harp"),
    ("v=1", "v=2"),
  )
  damaged = gong.replace(right, wrong)
  expect is_meant(damaged) and read(damaged) is none
}

expect not is_meant(each("", "beads=p0&voice=gong", "rescale=1"))
