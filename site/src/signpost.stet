// Where the signs stand. A sign is a dot on its place, a pole that runs straight up, down or
// sideways from there, and a board. Everything is in whole pixels from the window's top left
// corner.
import ./landmark { Topic }

const dot_radius = 5
const board_height = 26

// This much is left between any two things.
const gap = 3

// A sign that moves is harder to read and to touch, so it has to save this many pixels of pole.
const cost_of_moving = 150

pub data Area { left: Int, top: Int, right: Int, bottom: Int }

pub fn Area.around(x: Int, y: Int, across: Int, down: Int) -> Area {
  Area { left: x - across, top: y - down, right: x + across, bottom: y + down }
}

pub fn Area.holds(self, other: Area) -> Bool {
  @left <= other.left and other.right <= @right and @top <= other.top and other.bottom <= @bottom
}

fn Area.is_clear_of(self, other: Area) -> Bool {
  claim if result { not overlap(self, other) }

  @right + gap <= other.left
    or other.right + gap <= @left
    or @bottom + gap <= other.top
    or other.bottom + gap <= @top
}

// A place that wants a sign whose board is this wide. `crest` is scenery that's better not covered.
pub data Wish { topic: Topic, x: Int, y: Int, width: Int, crest: List<Area> = [] }

fn Wish.dot(self) -> Area { Area.around(@x, @y, dot_radius, dot_radius) }

fn Wish.is_in_view(self, window: Area, panels: [Area]) -> Bool {
  window.holds(@dot()) and panels.all(panel => panel.is_clear_of(@dot()))
}

// `right` and `down` are the pole's direction. `slide` moves the board sideways on the pole.
pub data Pose { right: Int, down: Int, length: Int, slide: Int }

const poses: List<Pose> = [20, 36, 54, 76, 102, 132, 166, 204].flat_map(length => {
  [(0, -1), (0, 1), (1, 0), (-1, 0)].flat_map(((right, down)) => {
    [0, 1, -1].map(slide => Pose { right, down, length, slide })
  })
})

pub data Sign { topic: Topic, pose: Pose, dot: Area, pole: Area, board: Area }

fn Wish.posed(self, pose: Pose) -> Sign {
  (across, down) = (@width / 2, board_height / 2)
  (start_x, start_y) = (@x + pose.right * dot_radius, @y + pose.down * dot_radius)
  (end_x, end_y) = (@x + pose.right * pose.length, @y + pose.down * pose.length)
  pole = Area {
    left: min(start_x, end_x) - 1,
    top: min(start_y, end_y) - 1,
    right: max(start_x, end_x) + 1,
    bottom: max(start_y, end_y) + 1,
  }

  board = if pose.right == 0 {
    Area.around(end_x + pose.slide * (across - 10), end_y + pose.down * down, across, down)
  } else {
    Area.around(end_x + pose.right * across, end_y + pose.slide * (down - 6), across, down)
  }

  Sign { topic: @topic, pose, dot: @dot(), pole, board }
}

fn Sign.keeps_off(self, area: Area) -> Bool { @board.is_clear_of(area) and @pole.is_clear_of(area) }

fn Sign.is_clear_of(self, other: Sign) -> Bool {
  @keeps_off(other.board) and @keeps_off(other.pole)
}

// Whether it could stand here if it were the only sign.
fn Sign.has_room(self, window: Area, panels: [Area], seen: [Wish]) -> Bool {
  window.holds(@board)
    and panels.all(panel => @keeps_off(panel))
    and seen.all(wish => @board.is_clear_of(wish.dot()))
}

// How bad a choice this is, as so many pixels of pole. It's worst to make another sign move.
fn Sign.cost(self, seen: [Wish], earlier: [Sign]) -> Int {
  is_still = earlier.any(sign => sign.topic == @topic and sign.pose == @pose)
  (if is_still { 0 } else { cost_of_moving })
    + @pose.length
    + @pose.slide.abs() * 4
    + seen.sum(wish => wish.crest.count(area => not @board.is_clear_of(area))) * 45
    + seen.count(wish => wish.topic != @topic and not @pole.is_clear_of(wish.dot())) * 200
    + earlier.count(sign => sign.topic != @topic and not @is_clear_of(sign)) * 400
}

// Where there's no room, the greater gives way.
fn rank(topic: Topic) -> (Int, Int) {
  match topic {
    :tip => (0, 0)
    :snow_line => (1, 0)
    :stripe => (2, 0)
    :ridge(year) => (3, -year)
  }
}

// `earlier` is how the signs stood in the last frame.
pub fn arrange(wishes: [Wish], window: Area, panels: [Area], earlier: [Sign]) -> List<Sign> {
  // Each sign points at its own place, which is in view.
  claim every sign in result {
    any wish in wishes {
      sign.topic == wish.topic and sign.dot == wish.dot() and wish.is_in_view(window, panels)
    }
  }

  // None is cut off, or covers a panel, a place that's in view or another sign.
  claim every sign in result {
    window.holds(sign.board)
      and (every panel in panels { not sign.covers(panel) })
      and every wish in wishes {
        not wish.is_in_view(window, panels) or not overlap(sign.board, wish.dot())
      }
  }

  claim every i, sign in result {
    every j, other in result {
      i == j or not (sign.covers(other.board) or sign.covers(other.pole))
    }
  }

  // A place that's in view only goes without if each pose that has room is taken by a sign that
  // matters at least as much.
  claim every wish in wishes {
    not wish.is_in_view(window, panels)
      or (any sign in result { sign.topic == wish.topic })
      or is_crowded_out(wish, result, window, panels, in_view(wishes, window, panels))
  }

  seen = in_view(wishes, window, panels)
  queue = seen.sorted_by(wish => rank(wish.topic))
  var signs = List<Sign>()
  for at, wish in queue {
    invariant every sign in signs {
      sign.has_room(window, panels, seen)
        and any done in queue[..at] { sign.topic == done.topic and sign.dot == done.dot() }
    }

    invariant every j in 0..signs.size {
      every i in 0..j { signs[j].is_clear_of(signs[i]) }
    }

    invariant every done in queue[..at] {
      (any sign in signs { sign.topic == done.topic })
        or is_crowded_out(done, signs, window, panels, seen)
    }

    prove every sign in signs { rank(sign.topic) <= rank(wish.topic) }
    if wish.best_sign(window, panels, seen, signs, earlier) is some(best) { signs.push(best) }
  }

  signs
}

fn Wish.best_sign(
  self,
  window: Area,
  panels: [Area],
  seen: [Wish],
  standing: [Sign],
  earlier: [Sign],
) -> Sign? {
  claim if result is some(sign) {
    sign.topic == @topic
      and sign.dot == @dot()
      and sign.has_room(window, panels, seen)
      and every other in standing { sign.is_clear_of(other) }
  } else {
    every pose in poses {
      not @posed(pose).has_room(window, panels, seen)
        or any other in standing { not @posed(pose).is_clear_of(other) }
    }
  }

  // In most frames it stays as it is, and no other pose needs trying.
  if earlier.first_where(sign => sign.topic == @topic) is some(before) {
    still = @posed(before.pose)
    if still.fits(window, panels, seen, standing) and still.cost(seen, earlier) < cost_of_moving {
      return still
    }
  }

  poses
    .map(pose => @posed(pose))
    .filter(sign => sign.fits(window, panels, seen, standing))
    .min_by(sign => sign.cost(seen, earlier))
}

fn Sign.fits(self, window: Area, panels: [Area], seen: [Wish], standing: [Sign]) -> Bool {
  @has_room(window, panels, seen) and standing.all(other => @is_clear_of(other))
}

fn in_view(wishes: [Wish], window: Area, panels: [Area]) -> List<Wish> {
  wishes.filter(wish => wish.is_in_view(window, panels))
}

// ## What the claims mean

spec fn overlap(a: Area, b: Area) -> Bool {
  max(a.left, b.left) < min(a.right, b.right) and max(a.top, b.top) < min(a.bottom, b.bottom)
}

spec fn Sign.covers(self, area: Area) -> Bool { overlap(@board, area) or overlap(@pole, area) }

spec fn is_crowded_out(
  wish: Wish,
  signs: [Sign],
  window: Area,
  panels: [Area],
  seen: [Wish],
) -> Bool {
  every pose in poses {
    not wish.posed(pose).has_room(window, panels, seen) or any other in signs {
      rank(other.topic) <= rank(wish.topic) and not wish.posed(pose).is_clear_of(other)
    }
  }
}
