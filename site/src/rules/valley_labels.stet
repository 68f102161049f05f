// Makes room for the labels of valleys that are close together.
import ./pitch { Pitch }
import ./scale

// How many cents of the line a hanging label needs to itself, on the narrowest phone.
pub const room = 80

const first_place = pitch.lowest + room / 2
const last_place = pitch.highest - room / 2

// Where each label is centered. A crowd spreads out to both sides, and a label with room stays put.
pub fn spread(valleys: [Pitch]) -> List<Int> {
  require valleys.size <= scale.key_count
  claim result.size == valleys.size
  claim every index in 1..result.size { result[index] - result[index - 1] >= room }
  claim every at in result { first_place <= at <= last_place }

  var pushed_up = valleys.map(at => Int(at)), pushed_down = valleys.map(at => Int(at))
  for index in 1..valleys.size {
    pushed_up[index] = max(pushed_up[index], pushed_up[index - 1] + room)
  }

  for index in reverse 1..valleys.size {
    pushed_down[index - 1] = min(pushed_down[index - 1], pushed_down[index] - room)
  }

  List.filled_by(valleys.size, index => {
    middle = (pushed_up[index] + pushed_down[index]).floor_div(2)
    middle.clamp(first_place + index * room, last_place - (valleys.size - 1 - index) * room)
  })
}
