import shading { vec2 }
import ../history/calendar { end_of }
import ../looks { still_in }
import ./home { pieces_of }

// A thing is painted in the year of one point of the valley. If it stood anywhere else, a ring
// could age it without touching it.
fn expect_standing_on(at: Vec2, view: View, year: F32, quad_of: fn(Setting) -> Quad) {
  foot = view.turn(at)
  quad = quad_of(still_in(year, foot: foot))
  if quad.across.x == 0 { return }

  // A figure's quad leaves room below its foot for a shadow.
  drawn_foot = quad.center + quad.down - vec2(0, quad.across.x * 0.3)
  expect (drawn_foot - foot).length() < 0.01
}

test "everything stands on the spot whose year it keeps" {
  set_time_limit(120s)
  view = each(View(1600, 1000), View(1000, 1600))
  var valley = Valley(1)
  for era in 1..=6 {
    valley.grow()
    year = end_of(era)
    for figure in figures_of(valley, view) {
      expect_standing_on(figure.at(), view, year, setting => figure.quad(setting))
    }

    for piece in pieces_of(valley.homestead) {
      expect_standing_on(piece.at(view), view, year, setting => piece.quad(setting))
    }
  }
}
