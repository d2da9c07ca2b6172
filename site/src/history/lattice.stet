// A crooked grid of old boundaries. Lanes run between its corners, and its cells are plots for
// fields and houses. It overhangs the valley on every side.
import random { Rng }
import shading { Vec2, noise, vec2 }
import ./chance { jitter }
import ./land { Land, extent }

const columns = 37
const rows = 26
const spacing: F32 = 52

// A way between two corners, which are given by their numbers.
pub data Link { from: Int, to: Int, is_diagonal: Bool = false }

// A plot's corners, clockwise from its top left.
pub data Plot { a: Vec2, b: Vec2, c: Vec2, d: Vec2 }

// `uv` runs from (0, 0) to (1, 1) across the plot.
pub fn Plot.point(self, uv: Vec2) -> Vec2 { @a.mix(@b, uv.x).mix(@d.mix(@c, uv.x), uv.y) }

pub fn Plot.middle(self) -> Vec2 { @point(vec2(0.5, 0.5)) }

// `links_at` has the numbers of the links that meet at each corner.
pub data Lattice {
  corners: List<Vec2>,
  links: List<Link>,
  links_at: List<List<Int>>,
  plots: List<Plot>,
}

pub fn Lattice.new(edit rng: Rng, land: Land) -> Lattice {
  corners =
    List.filled_by(columns * rows, k => bent(land, k % columns, k / columns) + jitter(edit rng, 6))
  var links = List<Link>(), plots = List<Plot>()
  for a in 0..columns * (rows - 1) {
    if a % columns == columns - 1 { continue }
    (b, c, d) = (a + 1, a + columns + 1, a + columns)
    (from, to) = if rng.chance(0.5) { (a, c) } else { (b, d) }
    links.extend([
      Link { from: a, to: b },
      Link { from: a, to: d },
      Link { from, to, is_diagonal: true },
    ])
    plots.push(Plot { a: corners[a], b: corners[b], c: corners[c], d: corners[d] })
  }

  var links_at = List.filled(corners.size, List<Int>())
  for number, link in links {
    links_at[link.from].push(number)
    links_at[link.to].push(number)
  }

  Lattice { corners, links, links_at, plots }
}

fn bent(land: Land, column: Int, row: Int) -> Vec2 {
  at = extent / 2 + (vec2(F32(column), F32(row)) - vec2(columns - 1, rows - 1) / 2) * spacing
  at + (vec2(noise(land.origin + at / 300 + 17), noise(land.origin + at / 300 + 53)) - 0.5) * 130
}

pub fn Lattice.corner_near(self, at: Vec2) -> Int {
  var nearest = 0
  for number, corner in @corners {
    if (corner - at).length_squared() < (@corners[nearest] - at).length_squared() {
      nearest = number
    }
  }

  nearest
}

// The numbers of the links on the cheapest way between two corners, by Dijkstra's method.
pub fn Lattice.route(self, start: Int, goal: Int, costs: [F32]) -> List<Int> {
  var came_by: List<Int?> = List.filled(@corners.size, none)
  var frontier = Heap<(F32, Int, Int?)>()
  frontier.push((0, start, none), (a, b) => a.0 < b.0)
  while came_by[goal] is none
      and frontier.pop((a, b) => a.0 < b.0) is some((cost, corner, by_link)) {
    if came_by[corner] is not none { continue }
    came_by[corner] = by_link
    for link in @links_at[corner] {
      next = @links[link].other_end(corner)
      if next != start and came_by[next] is none {
        frontier.push((cost + costs[link], next, link), (a, b) => a.0 < b.0)
      }
    }
  }

  var route = List<Int>(), reached = goal
  while came_by[reached] is some(link) {
    route.push(link)
    reached = @links[link].other_end(reached)
  }

  route
}

fn Link.other_end(self, corner: Int) -> Int {
  if corner == @from { @to } else { @from }
}

test "a route goes round a costly link" {
  var rng = random.new(1)
  lattice = Lattice(edit rng, Land(1))
  var costs = lattice.links.map(link => if link.is_diagonal { F32(9) } else { F32(1) })
  expect lattice.route(0, 0, costs) == []
  expect lattice.route(0, 1, costs) == [0]
  costs[0] = 5
  ends = lattice.route(0, 1, costs).map(k => (lattice.links[k].from, lattice.links[k].to))
  expect ends == [(1, columns + 1), (columns, columns + 1), (0, columns)]
}
