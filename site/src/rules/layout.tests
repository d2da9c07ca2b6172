type Near = Int where -4 <= it <= 16
type Side = Int where 1 <= it <= 6
type Drop = Int where 0 <= it <= 4

// No valley has had this many names at once.
type Crowd = List<(Near, Near, Side, Side)> where it.size <= 12

const window = Rect { width: 14, height: 12 }

fn rects(drawn: [(Near, Near, Side, Side)]) -> List<Rect> {
  drawn.map(((left, top, width, height)) => Rect { left, top, width, height })
}

// Tries every pixel of the window.
fn least_remoteness(name: Rect, taken: [Rect], drop: Drop) -> (Int, Int)? {
  List
    .filled_by(14 * 12, k => Rect { ..name, left: k % 14, top: k / 14 })
    .filter(room => room.fits(window, taken))
    .map(room => name.remoteness(room.left, room.top, drop))
    .min()
}

test "a name finds the nearest room, if there's any" (
  wanted: (Near, Near, Side, Side),
  covers: Crowd,
  drop: Drop,
) {
  (name, taken) = (rects([wanted])[0], rects(covers))
  found = name.nearest_room(window, taken, drop)
  expect found.map(room => name.remoteness(room.left, room.top, drop))
    == least_remoteness(name, taken, drop)
}

test "no name could be nearer its town, with the others where they are" (
  wanted: Crowd,
  cover: (Near, Near, Side, Side),
  drop: Drop,
) {
  (names, covers) = (rects(wanted), rects([cover]))
  placed = arrange(names, window, covers, drop) else {
    expect names.size > 1 or least_remoteness(names[0], covers, drop) is none
    return
  }

  for k, name in names {
    expect least_remoteness(name, covers + placed[..k] + placed[k + 1..], drop)
      == name.remoteness(placed[k].left, placed[k].top, drop)
  }
}

test "a covered name goes to the side that's nearer its town, and no further than it must" {
  cover = Rect { top: 3, width: 14, height: 6 }
  (top, expected) = each((2, 1), (6, 1), (9, 9), (0, 0))
  name = Rect { left: 4, top, width: 6, height: 2 }
  expect arrange([name], window, [cover], 3) == some([Rect { ..name, top: expected }])
}

test "a name that has far to go doesn't take the place of one that hasn't" {
  (far, near) = (Rect { top: 3, width: 14, height: 2 }, Rect { top: 5, width: 14, height: 2 })
  expect arrange([far, near], window, [Rect { width: 14, height: 6 }], 0)
    == some([Rect { ..far, top: 8 }, Rect { ..near, top: 6 }])
}

test "a dozen long names on one spot all find room on a small phone, under a long caption" {
  names = List.filled(12, Rect { left: 110, top: 300, width: 100, height: 18 })
  caption = Rect { top: 264, width: 320, height: 190 }
  buttons = Rect { left: 61, top: 10, width: 249, height: 39 }
  expect arrange(names, Rect { width: 320, height: 454 }, [caption, buttons], 12) is not none
}
