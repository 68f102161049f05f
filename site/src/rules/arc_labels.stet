// Finds each arc's label a spot where nothing covers it. All sizes are in pixels.

pub data Area { left: Int, top: Int, width: Int, height: Int }

pub fn Area.around(x: Int, y: Int, width: Int, height: Int) -> Area {
  Area { left: x - width / 2, top: y - height / 2, width, height }
}

fn Area.right(self) -> Int { @left + @width }
fn Area.bottom(self) -> Int { @top + @height }

fn Area.is_apart_from(self, other: Area) -> Bool {
  @right() <= other.left
    or other.right() <= @left
    or @bottom() <= other.top
    or other.bottom() <= @top
}

spec fn overlaps(one: Area, other: Area) -> Bool {
  -one.width < one.left - other.left < other.width
    and -one.height < one.top - other.top < other.height
}

spec fn is_clear(spot: Area, within: Area, taken: [Area]) -> Bool {
  0 <= spot.left - within.left <= within.width - spot.width
    and 0 <= spot.top - within.top <= within.height - spot.height
    and every other in taken { not overlaps(spot, other) }
}

fn is_free(spot: Area, within: Area, taken: [Area]) -> Bool {
  claim result == is_clear(spot, within, taken)

  within.left <= spot.left
    and spot.right() <= within.right()
    and within.top <= spot.top
    and spot.bottom() <= within.bottom()
    and taken.all(other => spot.is_apart_from(other))
}

// Each label lists the spots that it would like, best first. It gets the first that's free, or else
// the nearest free one to its best. It gets none if the earlier labels have left no room anywhere.
pub fn share_out(wishes: [List<Area>], within: Area, obstacles: [Area]) -> List<Area?> {
  claim result.size == wishes.size
  claim every found in result {
    if found is some(spot) { is_clear(spot, within, obstacles) }
  }

  claim are_apart(result)

  var given = List<Area?>(), taken: List<Area> = obstacles
  for liked in wishes {
    invariant every placed in given {
      if placed is some(spot) { taken.has(spot) and is_clear(spot, within, obstacles) }
    }

    found = liked.first_where(spot => is_free(spot, within, taken))
      else nearest_free(liked[0], within, taken)
    if found is some(spot) { taken.push(spot) }
    given.push(found)
  }

  given
}

spec fn are_apart(given: [Area?]) -> Bool {
  every later in 0..given.size {
    every earlier in 0..later {
      if given[later] is some(one) and given[earlier] is some(other) { not overlaps(one, other) }
    }
  }
}

// Along each axis, the nearest spot is either level with the best, or up against some edge.
fn nearest_free(best: Area, within: Area, taken: [Area]) -> Area? {
  claim if result is some(spot) { is_clear(spot, within, taken) }

  lefts = [best.left, within.left, within.right() - best.width][..]
    + taken.flat_map(other => [other.left - best.width, other.right()])
  tops = [best.top, within.top, within.bottom() - best.height][..]
    + taken.flat_map(other => [other.top - best.height, other.bottom()])
  lefts
    .flat_map(left => tops.map(top => Area { ..best, left, top }))
    .filter(spot => is_free(spot, within, taken))
    .min_by(spot => (spot.left - best.left).pow(2) + (spot.top - best.top).pow(2))
}
