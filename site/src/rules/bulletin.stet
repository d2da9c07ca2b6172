// When the news may be told. A line waits until thunder has brought its year both to the porch and
// to the thing that it tells of.
import ./places { Place, porch }
import ./storm { Storm }

const most_shown = 3

// `subject` is where the thing that it tells of stands.
pub data Line { text: Text, era: Int, subject: Place }

pub fn Line.has_come(self, storm: Storm) -> Bool {
  storm.era_at(porch) >= @era and storm.era_at(@subject) >= @era
}

// The news of the towns, which may come long after its year has left the porch. `told` has the
// lines that have come since the porch's year last changed, in the order that they came.
pub type Bulletin { pub readonly waiting: List<Line> = [], pub readonly told: List<Line> = [] }

pub fn Bulletin.new() -> Bulletin { Bulletin {} }

// Eras are posted in order, so of lines that come together, the later year is told later.
pub fn Bulletin.post(edit self, take lines: List<Line>) { @waiting.append(lines) }

pub fn Bulletin.clear_told(edit self) { @told.clear() }

pub fn Bulletin.catch_up(edit self, storm: Storm) {
  @told.append(@waiting.filter(line => line.has_come(storm)))
  @waiting.retain(line => not line.has_come(storm))
}

// The lines that were told last.
pub fn Bulletin.shown(self) -> [Line] {
  claim result.size == min(@told.size, 3) and result == @told[@told.size - result.size..]

  @told[max(@told.size - most_shown, 0)..]
}
