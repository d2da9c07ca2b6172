// When the news may be told. A line waits until thunder has brought its year both to the porch and
// to the thing that it tells of.
import ./places { Place, porch }
import ./storm { Storm }

const most_shown = 3

// `subject` is where the thing that it tells of stands.
pub data Line { text: Text, era: Int, subject: Place }

fn Line.reads_like(self, other: Line) -> Bool { @text == other.text and @era == other.era }

pub fn Line.has_come(self, storm: Storm) -> Bool {
  storm.era_at(porch) >= @era and storm.era_at(@subject) >= @era
}

// The news of the towns and the stakes, which may come long after its year has left the porch.
// `told` has the lines that have come since the porch's year last changed, in the order that they
// came.
pub type Bulletin { pub readonly waiting: List<Line> = [], pub readonly told: List<Line> = [] }

pub fn Bulletin.new() -> Bulletin { Bulletin {} }

// Eras are posted in order, so of lines that come together, the later year is told later.
pub fn Bulletin.post(edit self, take lines: List<Line>) { @waiting.append(lines) }

pub fn Bulletin.clear_told(edit self) { @told.clear() }

pub fn Bulletin.catch_up(edit self, storm: Storm) {
  @told.append(@waiting.filter(line => line.has_come(storm)))
  @waiting.retain(line => not line.has_come(storm))
}

// The lines that were told last.
pub fn Bulletin.shown(self) -> List<Line> {
  spec all = without_repeats(@told)
  claim result.size == min(all.size, 3) and result == all[all.size - result.size..]

  lines = without_repeats(@told)
  lines[max(lines.size - most_shown, 0)..]
}

// Of lines that read alike this keeps the last, so that an old one can't get a new one skipped.
fn without_repeats(lines: [Line]) -> List<Line> {
  claim every later in 0..result.size {
    every k in 0..later { not result[k].reads_like(result[later]) }
  }

  claim every line in lines {
    any other in result { other.reads_like(line) }
  }

  claim every line in result { lines.has(line) }
  claim result.last() == lines.last()
  spec are_distinct = every later in 0..lines.size {
    every k in 0..later { not lines[k].reads_like(lines[later]) }
  }

  claim if are_distinct { result == lines }

  var kept = List<Line>()
  for line in lines {
    kept.retain(other => not other.reads_like(line))
    kept.push(line)
  }

  kept
}

test "lines with the same words and year take one place, which is the later one's" {
  (told, shown) = each(
    (["oak", "a", "oak", "b"], ["a", "oak", "b"]),
    (["oak", "a", "b", "c", "oak"], ["b", "c", "oak"]),
    (["a", "b", "oak", "oak", "oak"], ["a", "b", "oak"]),
  )
  lines =
    List.filled_by(told.size, k => Line { text: told[k], era: 1, subject: Place { x: k, y: 0 } })
  expect Bulletin { told: lines }.shown().map(line => line.text).join(" ") == shown.join(" ")
  expect Bulletin { told: [lines[0], Line { ..lines[0], era: 2 }] }.shown().size == 2
}
