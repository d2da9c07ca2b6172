// Where the towns' names go, so that each can be read. Lengths are in whole CSS pixels, and a name
// that has nothing in its way is `drop` below its town.

// Whole pixels keep the layout exact, so that it can be proved.
pub data Rect { left: Int = 0, top: Int = 0, width: Int = 0, height: Int = 0 }

// Two that only touch are apart.
spec fn Rect.is_apart_from(self, other: Rect) -> Bool {
  @left + @width <= other.left
    or other.left + other.width <= @left
    or @top + @height <= other.top
    or other.top + other.height <= @top
}

// Whether it's wholly in the window, and clear of all that's taken.
spec fn Rect.is_in_sight(self, window: Rect, taken: [Rect]) -> Bool {
  window.left <= @left
    and @left + @width <= window.left + window.width
    and window.top <= @top
    and @top + @height <= window.top + window.height
    and every other in taken { @is_apart_from(other) }
}

fn Rect.fits(self, window: Rect, taken: [Rect]) -> Bool {
  claim result == @is_in_sight(window, taken)

  0 <= @left - window.left <= window.width - @width
    and 0 <= @top - window.top <= window.height - @height
    and not taken.any(other => {
      -@width < @left - other.left < other.width and -@height < @top - other.top < other.height
    })
}

// Ranks the places that a name could move to, by how far they are from its town and then by how far
// it would move. Within the drop is near enough.
fn Rect.remoteness(self, left: Int, top: Int, drop: Int) -> (Int, Int) {
  (across, down) = (left - @left, top - @top)
  below_town = if -drop <= down <= 0 { 0 } else { down + drop }
  (across * across + below_town * below_town, down.abs())
}

// The nearest place where it fits. Along each axis, that's either where it is or against an edge.
fn Rect.nearest_room(self, window: Rect, taken: [Rect], drop: Int) -> Rect? {
  claim if result is some(room) {
    room.is_in_sight(window, taken) and room.width == @width and room.height == @height
  }

  if @fits(window, taken) { return self }
  lefts = taken.flat_map(other => [other.left - @width, other.left + other.width])
    + [@left, window.left, window.left + window.width - @width]
  tops = taken.flat_map(other => [other.top - @height, other.top + other.height])
    + [@top, window.top, window.top + window.height - @height]
  (left, top) = try lefts
    .flat_map(x => tops.map(y => (x, y)))
    .filter(((x, y)) => Rect { ..self, left: x, top: y }.fits(window, taken))
    .min_by(((x, y)) => @remoteness(x, y, drop))
  Rect { ..self, left, top }
}

// Keeps each name as near its town as it can, or returns none if one of them finds no room.
pub fn arrange(names: [Rect], window: Rect, taken: [Rect], drop: Int) -> List<Rect>? {
  // None is left out, cut short or covered.
  claim if result is some(placed) {
    placed.size == names.size and every k, name in placed {
      name.width == names[k].width
        and name.height == names[k].height
        and name.is_in_sight(window, taken)
        and every j in 0..k { name.is_apart_from(placed[j]) }
    }
  }

  if names.is_empty() { return List<Rect>() }

  // The one that can be nearest goes first, so that none from further off takes its place.
  first = try names.find_min_by(name => {
    name.nearest_room(window, taken, drop).map(room => name.remoteness(room.left, room.top, drop))
      else (0, 0)
  })

  room = try names[first].nearest_room(window, taken, drop)
  var placed = try arrange(names[..first] + names[first + 1..], window, taken + [room], drop)
  placed.insert(first, room)
  placed
}
