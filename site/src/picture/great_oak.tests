import ../history/calendar { year_of }
import ../history/valley { Valley }
import ../planter { oak_at }
import ./pear

fn still_in(year: F32) -> Setting {
  Setting { foot: vec2(0, 0), pixel: 1, time: 0, year, cold: 0, tremor: 0 }
}

// How many paces above its foot the highest paint is. Nothing is painted outside a figure's quad.
fn top_of(quad: Quad, color_at: fn(Vec2) -> Rgba) -> Int {
  for up in reverse 0..160 {
    for across in -80..=80 {
      at = vec2(F32(across), F32(-up))
      is_inside = abs(at.x) < quad.across.x and abs(at.y - quad.center.y) < quad.down.y
      if is_inside and color_at(at).a > 0.5 { return up }
    }
  }

  0
}

test "an oak tops any wild tree in its first flash, and is the pear tree's size 200 years on" {
  set_time_limit(120s)
  var valley = Valley(1)
  valley.grow(stakes: [oak_at(600, 150)])
  oak = in_order(valley.oaks, View(960, 600))[0]
  tops = List.filled_by(7, era => {
    setting = still_in(F32(year_of(era)))
    top_of(oak.quad(setting), at => oak.color_at(setting, at))
  })

  expect tops[0] == 0 and valley.woods.trees().all(tree => tree.height + 10 < F32(tops[1]))
  expect tops[1] < tops[2] < tops[3] < tops[4] < tops[5] == tops[6]
  (grown, setting) = (Life { born: 1400 }, still_in(1600))
  pear_top = top_of(pear.quad(grown, setting), at => pear.color_at(grown, setting, at))
  expect (tops[5] - pear_top).abs() <= 6
}
