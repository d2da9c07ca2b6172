// How the page's tests recognize things in the picture. The clouds dim everything, so these go
// mostly by hue.
import shading { Vec2, vec2 }
import test_tabs { TestColor }
import ./planter { east_spot }
import ./visit { Visit }

pub fn brightness(color: TestColor) -> Int { (color.r + color.g + color.b) / 3 }

pub fn is_water(color: TestColor) -> Bool {
  color.b > 115 and color.b > color.r + 50 and color.b > color.g + 15
}

// The near side of a young oak's ring of stones, from its foot.
pub const near_stones = [vec2(-16, 2), vec2(-10, 6), vec2(0, 7), vec2(10, 6), vec2(16, 2)]

// Whether the bright crown of a young oak is above this spot.
pub fn shows_oak(visit: Visit, foot: Vec2) -> Bool {
  crown = List.filled_by(9, k => visit.look(foot + vec2(F32(k % 3 * 8 - 8), F32(k / 3 * 6 - 40))))
  crown.count(color => color.g > color.b + 45 and color.g > color.r + 15) >= 6
}

// The page's words, and its colors around the east spot and all over the valley.
pub fn sight_of(visit: Visit) -> (Text, List<TestColor>) {
  near = List.filled_by(16, k => east_spot + vec2(F32(k % 4), F32(k / 4)) * 16 - 24)
  far = List.filled_by(12, k => vec2(F32(k % 4 * 400 + 200), F32(k / 4 * 300 + 200)))
  (visit.words(), (near + far).map(at => visit.look(at)))
}
