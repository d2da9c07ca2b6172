// What an era brought, in words.
import ./history/calendar { end_of, start_of, year_of }
import ./history/homestead { Room }
import ./history/land { place_of }
import ./history/valley { Valley }
import ./picture/home { Piece }
import ./picture/view { View }
import ./rules/bulletin { Line }
import ./rules/places { porch }

fn is_in(era: Int, year: F32) -> Bool { start_of(era) < year <= end_of(era) }

// Where the rooms and the pear tree stand depends on the window's shape.
pub fn of_home(valley: Valley, era: Int, view: View) -> List<Line> {
  if era == 0 {
    return [Line { text: "The old pear tree is heavy with fruit.", era, subject: porch }]
  }

  var news = List<Line>()
  for pear in valley.homestead.pears {
    subject = place_of(Piece.pear(pear).at(view))
    if is_in(era, pear.falls) {
      news.push(Line { text: "The pear tree is gone.", era, subject })
    }

    if is_in(era, pear.born) {
      news.push(Line { text: "A young pear blossoms on the stump.", era, subject })
    }
  }

  for room in valley.homestead.rooms {
    if not is_in(era, room.building.life.born) { continue }
    news.push(Line { text: words_for(room), era, subject: place_of(Piece.room(room).at(view)) })
  }

  news
}

fn words_for(room: Room) -> Text {
  match room.part {
    :hall => "Your house is rebuilt in {room.building.design.style.house}."
    :wing => "The house has a new wing."
    :tower => "Someone has added a tower."
  }
}

// The lines that go in the bulletin, and share its places.
pub fn of_valley(valley: Valley, era: Int) -> List<Line> {
  of_towns(valley, era) + of_oaks(valley, era) + of_lost_stakes(valley, era)
}

// This goes by `is_lived_in_at`, as a town's name on the map does.
fn of_towns(valley: Valley, era: Int) -> List<Line> {
  valley.towns.filter_map(town => {
    is_there = town.is_lived_in_at(era)
    if is_there == town.is_lived_in_at(era - 1) { return none }
    text: Text = match (is_there, town.is_yours) {
      (true, false) => "{town.name} is founded."
      (true, true) => "Your town of {town.name} is founded."
      (false, false) => "The last lamp goes out in {town.name}."
      (false, true) => "The last lamp goes out in your town of {town.name}."
    }

    Line { text, era, subject: place_of(town.at) }
  })
}

fn of_oaks(valley: Valley, era: Int) -> List<Line> {
  valley.oaks.all.filter(oak => oak.era == era or is_in(era, oak.life.falls)).map(oak => {
    text: Text = if oak.era == era {
      "Your oak takes root."
    } else if oak.is_drowned {
      "The river takes your oak of {year_of(oak.era)}."
    } else {
      "Your oak of {year_of(oak.era)} falls."
    }

    Line { text, era, subject: oak.place }
  })
}

fn of_lost_stakes(valley: Valley, era: Int) -> List<Line> {
  valley.answers
    .filter(answer => answer.era == era and answer.is_lost)
    .map(answer => Line { text: "The river takes your stake.", era, subject: answer.stake.place })
}

pub fn of_winter(valley: Valley, era: Int) -> List<Line> {
  if is_wintry(valley, era) == is_wintry(valley, era - 1) { return [] }
  text = if is_wintry(valley, era) { "The long winter begins." } else { "The snow lets go." }
  [Line { text, era, subject: porch }]
}

fn is_wintry(valley: Valley, era: Int) -> Bool { valley.land.cold(end_of(era)) > 0.5 }

test "the news follows the house, the pear tree and the towns" {
  set_time_limit(120s)
  var valley = Valley(1), all = List<Line>()
  oldest = copy valley.towns[0].name
  for era in 1..=24 {
    valley.grow()
    all.append(of_towns(valley, era))
  }

  view = View(960, 600)
  expect of_home(valley, 2, view).map(line => line.text)
    == ["A young pear blossoms on the stump.", "Someone has added a tower."]
  expect of_home(valley, 3, view).map(line => line.text)
    == ["Your house is rebuilt in stone and slate."]
  expect all.count(line => line.text == "The last lamp goes out in {oldest}.") == 1
}
