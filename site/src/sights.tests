// How the page's tests recognize things in the picture. The clouds dim everything, so these go
// mostly by hue.
import shading { Vec2, vec2 }
import test_tabs { TestColor }
import ./history/valley { Valley }
import ./planter { east_spot }
import ./visit { Visit }

pub fn brightness(color: TestColor) -> Int { (color.r + color.g + color.b) / 3 }

pub fn is_water(color: TestColor) -> Bool {
  color.b > 115 and color.b > color.r + 50 and color.b > color.g + 15
}

pub fn is_golden(color: TestColor) -> Bool { color.r > color.g + 5 and color.r > color.b + 20 }

// In a wide window, these are on the old pear tree and on the wing of 1650.
pub const pear_trunk = vec2(1286, 729)
pub const wing_roof = vec2(1030, 688)

// The history that the page is showing, which says where to look for things.
pub fn valley_in(era: Int) -> Valley {
  var valley = Valley(1)
  while valley.era < era { valley.grow() }
  valley
}

pub fn is_in_sight(at: Vec2) -> Bool { 100 < at.x < 1500 and 100 < at.y < 900 }

// Looks at ten of the points, spread through the list, and counts those whose color passes.
pub fn out_of_ten(visit: Visit, points: [Vec2], passes: fn(TestColor) -> Bool) -> Int {
  seen = points.filter(is_in_sight)
  var count = 0
  for k in 0..10 {
    if passes(visit.look(seen[k * seen.size / 10])) { count += 1 }
  }

  count
}

// The points of one course that are well clear of another.
pub fn apart_from(course: [Vec2], other: [Vec2]) -> List<Vec2> {
  course.filter(at => other.all(near => (near - at).length() > 15))
}

// The near side of a young oak's ring of stones, from its foot.
pub const near_stones = [vec2(-16, 2), vec2(-10, 6), vec2(0, 7), vec2(10, 6), vec2(16, 2)]

// Whether the bright crown of a young oak is above this spot.
pub fn shows_oak(visit: Visit, foot: Vec2) -> Bool {
  crown = List.filled_by(9, k => visit.look(foot + vec2(F32(k % 3 * 8 - 8), F32(k / 3 * 6 - 40))))
  crown.count(color => color.g > color.b + 45 and color.g > color.r + 15) >= 6
}

// The page's words, and its colors around the east spot and all over the valley.
pub fn sight_of(visit: Visit) -> (Text, List<TestColor>) {
  near = List.filled_by(16, k => east_spot + vec2(F32(k % 4), F32(k / 4)) * 16 - 24)
  far = List.filled_by(12, k => vec2(F32(k % 4 * 400 + 200), F32(k / 4 * 300 + 200)))
  (visit.words(), (near + far).map(at => visit.look(at)))
}
