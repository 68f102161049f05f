type Few = Int where 0 <= it <= 12

fn area_of(numbers: (Few, Few, Few, Few)) -> Area {
  (left, top, width, height) = numbers
  Area { left: left - 1, top: top - 1, width: width / 2 + 1, height: height / 2 + 1 }
}

fn pixels(area: Area) -> List<(Int, Int)> {
  List.filled_by(area.width * area.height, at => {
    (area.left + at % area.width, area.top + at / area.width)
  })
}

fn distance(one: Area, other: Area) -> Int {
  (one.left - other.left).pow(2) + (one.top - other.top).pow(2)
}

// The model crosses off pixels, and tries every place.
test "a label gets the nearest spot that's free, and none only if there's no room anywhere" (
  labels: List<(Few, Few, Few, Few)>,
  obstacles: List<(Few, Few, Few, Few)>,
) {
  within = Area { left: 0, top: 0, width: 12, height: 10 }
  var free = Set.of(pixels(within))
  for pixel in obstacles.map(area_of).flat_map(pixels) { free.swap_remove(pixel) }
  wishes = labels.map(label => List.filled(1, area_of(label)))
  for index, found in share_out(wishes, within, obstacles.map(area_of)) {
    best = wishes[index][0]
    open = pixels(within)
      .map(((left, top)) => Area { ..best, left, top })
      .filter(spot => pixels(spot).all(pixel => free.has(pixel)))
    expect found.map(spot => distance(spot, best)) == open.map(spot => distance(spot, best)).min()
    spot = found else continue
    expect open.has(spot)
    for pixel in pixels(spot) { free.swap_remove(pixel) }
  }
}

test "a label takes the first of its wishes that's free, even if another spot is nearer" {
  (top, side) = (Area.around(50, 10, 20, 10), Area.around(90, 40, 20, 10))
  within = Area { left: 0, top: 0, width: 100, height: 100 }
  expect share_out([[top, side], [top, side]], within, []) == [top, side]
}
