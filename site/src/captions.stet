// The words on the map: the year at the porch, what's coming, and the names of towns and rings.
import browser
import icons { Icon }
import shading { Vec2, vec2 }
import ./history/calendar { year_of }
import ./history/land { doorstep, place_of, point_of }
import ./names { Name, Names, rect_of, watch }
import ./news
import ./picture/view { View }
import ./rules/bulletin { Line }
import ./rules/layout { Rect }
import ./rules/places { Place, ms_per_pace, porch }
import ./rules/stakes { Kind, Stake }
import ./rules/storm { Storm }
import ./world { World }

// For this long after a bolt, the names are those of its flash.
const flash_names_ms = 1000

// No flag is larger than this many CSS pixels, or reaches further than this past its foot.
const flag_size: F32 = 29
const flag_overhang: F32 = 2.5

// A stake's flag, whose pole has its foot at these percentages of the window. It `is_answered` once
// its bolt has fallen, and then can't be pulled up.
data Flag { kind: Kind, foot: Vec2, is_answered: Bool, hangs_down: Bool, flies_left: Bool }

// A ring's year, with its box in CSS pixels. The page gives it just this box, whatever the font, so
// that overlaps can be found without measuring.
data Tag { key text: Text, left: F64, top: F64, width: F64, height: F64, font_size: F64 }

fn Tag.overlaps(self, other: Tag) -> Bool {
  @left < other.left + other.width
    and other.left < @left + @width
    and @top < other.top + other.height
    and other.top < @top + @height
}

pub data Captions {
  year: Int,
  news: Text,
  coming: Text?,
  view: View,
  window_size: Vec2,
  towns: List<Name>,
  rings: List<Tag>,
  flags: List<Flag>,
}

// `window_size` is in CSS pixels.
pub fn Captions.new(world: World, view: View, window_size: Vec2) -> Captions {
  era = world.storm.era_at(porch)
  Captions {
    year: year_of(era),
    news: dated(news_lines(world, view), era).join(" "),
    coming: countdown(world.storm),
    view,
    window_size,
    towns: town_names(world, view),
    rings: ring_tags(world.storm, view, window_size),
    flags: world.flags().map(stake => flag_of(stake, world, view, window_size)),
  }
}

// Near an edge of the window, a flag turns about its foot to stay whole.
fn flag_of(stake: Stake, world: World, view: View, window_size: Vec2) -> Flag {
  var foot = view.uv_of(point_of(stake.place)) * window_size
  if view.shows(point_of(stake.place)) {
    foot = foot.min(window_size - flag_overhang).max(vec2(flag_overhang, flag_overhang))
  }

  Flag {
    kind: stake.kind,
    foot: foot / window_size * 100,
    is_answered: not world.stakes.has(stake),
    hangs_down: foot.y < flag_size,
    flies_left: foot.x > window_size.x - flag_size,
  }
}

// The news from home comes first, and then the valley's.
fn news_lines(world: World, view: View) -> List<Line> {
  // Nothing is told before thunder has brought it, both to its own place and to the porch.
  claim every line in result {
    line.era <= world.storm.era_at(line.subject) and line.era <= world.storm.era_at(porch)
  }

  (valley, era) = (world.valley, world.storm.era_at(porch))
  lines = news.of_home(valley, era, view) + world.bulletin.shown() + news.of_winter(valley, era)
  lines.filter(line => line.has_come(world.storm))
}

// Once one line has its year, so have all that follow, or they would seem to share it.
fn dated(lines: [Line], porch_era: Int) -> List<Text> {
  undated = lines.find_where(line => line.era != porch_era) else lines.size
  lines[..undated].map(line => line.text)
    + lines[undated..].map(line => "{year_of(line.era)}: {line.text}")
}

fn countdown(storm: Storm) -> Text? {
  strike = try storm.awaited()
  seconds = max((strike.arrival(porch) - storm.now).ceil_div(1000), 1)
  "Thunder brings {year_of(strike.era)} in {seconds.with_noun("second", "seconds")}."
}

// The era whose towns are named at a place.
fn named_era(storm: Storm, place: Place) -> Int {
  if storm.strikes.last() is some(strike) and storm.now - strike.time < flash_names_ms {
    return strike.era
  }

  storm.era_at(place)
}

// A town is named while it's lived in, by the era at its own middle, if that's in the window.
fn town_names(world: World, view: View) -> List<Name> {
  world.valley.towns
    .filter(town => town.is_lived_in(F32(year_of(named_era(world.storm, place_of(town.at))))))
    .filter(town => view.shows(town.at))
    .map(town => Name { text: town.name, town: town.at, is_yours: town.is_yours })
}

// Each ring carries its year toward the porch, for as long as it's more than an echo.
fn ring_tags(storm: Storm, view: View, window_size: Vec2) -> List<Tag> {
  font_size = (F64(min(window_size.x, window_size.y)) * 0.016).clamp(11, 17)

  // Of two that reach the porch together, the older is the echo.
  in_order = storm.strikes.sorted_by(strike => (strike.arrival(porch), -strike.era))
  uncrowded(in_order.filter_map(strike => {
    to_go = F32(strike.arrival(porch) - storm.now) / F32(ms_per_pace)
    at = doorstep + (point_of(strike.place) - doorstep).normalize_or_zero() * to_go
    is_echo = storm.is_overtaken(strike) and storm.era_at(place_of(at)) > strike.era
    if to_go < 0 or is_echo { return none }
    (text, middle) = ("{year_of(strike.era)}", (view.uv_of(at) * window_size).to_f64())
    (width, height) = ((F64(text.size) * 0.52 + 1) * font_size, font_size * 1.4)
    Tag { text, left: middle.x - width / 2, top: middle.y - height / 2, width, height, font_size }
  }))
}

// Leaves out each tag that would overlap an earlier one that's shown.
fn uncrowded(tags: [Tag]) -> List<Tag> {
  claim every later in 0..result.size {
    every k in 0..later { not result[k].overlaps(result[later]) }
  }

  claim if tags.size > 0 { result.size > 0 and identical(result[0], tags[0]) }
  claim every tag in tags {
    any other in result { identical(other, tag) or other.overlaps(tag) }
  }

  var shown = List<Tag>()
  for tag in tags {
    if not shown.any(other => other.overlaps(tag)) { shown.push(tag) }
  }

  shown
}

// Marks the place that Space will strike.
pub view Aim(place: Place, view: View) {
  at = view.uv_of(point_of(place)) * 100

  <span class="aim" style.left="{at.x}%" style.top="{at.y}%"></span>
}

// `is_staking` is whether the next touch would set a stake.
pub view Lettering(captions: Captions, advice: Str, is_staking: Bool, buttons: Rect) {
  var caption = Rect {}

  fn watch_caption(element: HTMLElement) {
    watch(ResizeObserver(_ => @caption = rect_of(element)), element)
  }

  <div class="lettering">
    for tag in captions.rings {
      <span
        class="ring"
        style.left="{tag.left}px"
        style.top="{tag.top}px"
        style.width="{tag.width}px"
        style.height="{tag.height}px"
        style.font-size="{tag.font_size}px"
      >
        {tag.text}
      </span>
    }
    <header on.mount={watch_caption(element)}>
      <h1>"Thunder Brings the Years"</h1>
      <p class="year">"{captions.year}"</p>
      <p class="news" role="status">{captions.news}</p>
      if captions.coming is some(coming) {
        <p class="coming">{coming}</p>
      } else if not is_staking {
        <p class="coming">"Touch anywhere to call down a bolt."</p>
      }
      <p class="advice" role="status">{advice}</p>
    </header>
    for k, flag in captions.flags key k {
      <span
        class="flag for-{flag.kind.name}"
        class.answered={flag.is_answered}
        class.hangs-down={flag.hangs_down}
        class.flies-left={flag.flies_left}
        style.left="{flag.foot.x}%"
        style.top="{flag.foot.y}%"
      >
        <Icon name={if flag.is_answered { icons.flag } else { icons.flag_triangle_right }}/>
      </span>
    }

    // These come last, so that no year or flag can hide one.
    <Names
      names={captions.towns}
      covers={[@caption, buttons]}
      view={captions.view}
      window_size={captions.window_size}
    />
  </div>
}
