// Suggests the next thing to try, until everything has been tried once.
import ../rules/voice { Voice }
import ./grips
import ./latest
import ./line
import ./pinboard
import ./timbre

pub table Lesson | hint: Str {
  drag           | "Drag a loose bead toward another. Feel it resist, and then let go."
  drop           | "Press any empty spot to drop another bead, and build a chord."
  reshape        | "Now change the voice. Stretch its overtones, or try the bell, and watch the valleys move."
  capture        | "Capture the valleys, and play them on the top row of letters."
}

var learned = Set<Lesson>()
pub live next = Lesson.all.first_where(lesson => not @learned.has(lesson))

live in_progress = Lesson.all.filter(is_being_done)

fn is_being_done(lesson: Lesson) -> Bool {
  match lesson {
    :drag => grips.has_dragged or line.has_hopped
    :drop => pinboard.board.slots.count(bead => bead is not none) > 2
    :reshape => timbre.voice != Voice.of(:strings)
    :capture => latest.captured is not none
  }
}

task take_notes {
  restart on @in_progress

  for lesson in @in_progress { @learned.add(lesson) }
}
