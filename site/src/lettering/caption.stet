// The caption: the year at the porch, the news, what's coming, and advice about stakes.
import browser
import ../history/calendar { year_of }
import ../news
import ../picture/view { View }
import ../rules/bulletin { Line }
import ../rules/layout { Rect }
import ../rules/places { porch }
import ../rules/storm { Storm }
import ../world { World }
import ./measure { rect_of, watch }

// What the caption tells of the world.
pub data Report { year: Int, news: Text, coming: Text? }

pub fn Report.new(world: World, view: View) -> Report {
  era = world.storm.era_at(porch)
  Report {
    year: year_of(era),
    news: dated(news_lines(world, view), era).join(" "),
    coming: countdown(world.storm),
  }
}

// The news from home comes first, and then the valley's.
fn news_lines(world: World, view: View) -> List<Line> {
  // Nothing is told before thunder has brought it, both to its own place and to the porch.
  claim every line in result {
    line.era <= world.storm.era_at(line.subject) and line.era <= world.storm.era_at(porch)
  }

  (valley, era) = (world.valley, world.storm.era_at(porch))
  lines = news.of_home(valley, era, view) + world.bulletin.shown() + news.of_winter(valley, era)
  lines.filter(line => line.has_come(world.storm))
}

// Once one line has its year, so have all that follow, or they would seem to share it.
fn dated(lines: [Line], porch_era: Int) -> List<Text> {
  undated = lines.find_where(line => line.era != porch_era) else lines.size
  lines[..undated].map(line => line.text)
    + lines[undated..].map(line => "{year_of(line.era)}: {line.text}")
}

fn countdown(storm: Storm) -> Text? {
  strike = try storm.awaited()
  seconds = max((strike.arrival(porch) - storm.now).ceil_div(1000), 1)
  "Thunder brings {year_of(strike.era)} in {seconds.with_noun("second", "seconds")}."
}

// `is_staking` is whether the next touch would set a stake. The caption keeps `box` up to date with
// the room that it takes.
pub view Caption(report: Report, advice: Str, is_staking: Bool, edit box: Rect) {
  fn watch_caption(element: HTMLElement) {
    watch(ResizeObserver(_ => @box = rect_of(element)), element)
  }

  <header on.mount={watch_caption(element)}>
    <h1>"Thunder Brings the Years"</h1>
    <p class="year">"{report.year}"</p>
    <p class="news" role="status">{report.news}</p>
    if report.coming is some(coming) {
      <p class="coming">{coming}</p>
    } else if not is_staking {
      <p class="coming">"Touch anywhere to call down a bolt."</p>
    }
    <p class="advice" role="status">{advice}</p>
  </header>
}
