// The year that each ring carries.
import ../history/calendar { year_of }
import ../history/land { doorstep, place_of, point_of }
import ../rules/places { ms_per_pace, porch }
import ../rules/storm { Storm }
import ./viewport { Viewport }

// A ring's year, with its box in CSS pixels. The page gives it just this box, whatever the font, so
// that overlaps can be found without measuring. It glides with its ring by fractions of a pixel, so
// the box isn't a Rect, which has the whole pixels that the names' layout is proved in.
pub data RingYear { key text: Text, left: F64, top: F64, width: F64, height: F64, font_size: F64 }

fn RingYear.overlaps(self, other: RingYear) -> Bool {
  @left < other.left + other.width
    and other.left < @left + @width
    and @top < other.top + other.height
    and other.top < @top + @height
}

// Each ring carries its year toward the porch, for as long as it's more than an echo.
pub fn ring_years_of(storm: Storm, viewport: Viewport) -> List<RingYear> {
  font_size = (F64(min(viewport.size.x, viewport.size.y)) * 0.016).clamp(11, 17)

  // Of two that reach the porch together, the older is the echo.
  in_order = storm.strikes.sorted_by(strike => (strike.arrival(porch), -strike.era))
  uncrowded(in_order.filter_map(strike => {
    to_go = F32(strike.arrival(porch) - storm.now) / F32(ms_per_pace)
    at = doorstep + (point_of(strike.place) - doorstep).normalize_or_zero() * to_go
    is_echo = storm.is_overtaken(strike) and storm.era_at(place_of(at)) > strike.era
    if to_go < 0 or is_echo { return none }
    (text, middle) = ("{year_of(strike.era)}", viewport.pixel_of(at).to_f64())
    (width, height) = ((F64(text.size) * 0.52 + 1) * font_size, font_size * 1.4)
    RingYear {
      text,
      left: middle.x - width / 2,
      top: middle.y - height / 2,
      width,
      height,
      font_size,
    }
  }))
}

// Leaves out each year that would overlap an earlier one that's shown.
fn uncrowded(years: [RingYear]) -> List<RingYear> {
  claim every later in 0..result.size {
    every k in 0..later { not result[k].overlaps(result[later]) }
  }

  claim if years.size > 0 { result.size > 0 and identical(result[0], years[0]) }
  claim every year in years {
    any other in result { identical(other, year) or other.overlaps(year) }
  }

  var shown = List<RingYear>()
  for year in years {
    if not shown.any(other => other.overlaps(year)) { shown.push(year) }
  }

  shown
}

pub view RingYears(years: List<RingYear>) {
  for year in years {
    <span
      class="ring"
      style.left="{year.left}px"
      style.top="{year.top}px"
      style.width="{year.width}px"
      style.height="{year.height}px"
      style.font-size="{year.font_size}px"
    >
      {year.text}
    </span>
  }
}
