// What an era brought, in words.
import ./calendar { year_of }
import ./homestead { Part }
import ./valley { Valley }

// The news from home comes first, and then the valley's.
pub fn of_era(valley: Valley, era: Int) -> List<Text> {
  if era == 0 { return ["The old pear tree is heavy with fruit."] }
  from_home(valley, era) + from_afar(valley, era)
}

fn is_in(era: Int, year: F32) -> Bool { F32(year_of(era - 1)) < year <= F32(year_of(era)) }

fn from_home(valley: Valley, era: Int) -> List<Text> {
  var news = List<Text>()
  for pear in valley.homestead.pears {
    if is_in(era, pear.falls) { news.push("The pear tree is gone.") }
    if is_in(era, pear.born) { news.push("A young pear blossoms on the stump.") }
  }

  for room in valley.homestead.rooms {
    if not is_in(era, room.building.life.born) { continue }
    news.push(match room.part {
      :hall => "Your house is rebuilt in {room.building.design.style.house}."
      :wing => "The house has a new wing."
      :tower => "Someone has added a tower."
    })
  }

  news
}

fn from_afar(valley: Valley, era: Int) -> List<Text> {
  var news = List<Text>()
  for town in valley.towns {
    if is_in(era, town.founded) { news.push("{town.name} is founded.") }
    if is_in(era, town.founded + town.span) { news.push("The last lamp goes out in {town.name}.") }
  }

  if is_wintry(valley, era) != is_wintry(valley, era - 1) {
    news.push(if is_wintry(valley, era) { "The long winter begins." } else { "The snow lets go." })
  }

  news
}

fn is_wintry(valley: Valley, era: Int) -> Bool { valley.land.cold(F32(year_of(era))) > 0.5 }

test "the news follows the house, the pear tree and the towns" {
  set_time_limit(120s)
  var valley = Valley(1), all = List<Text>()
  oldest = copy valley.towns[0].name
  for era in 1..=24 {
    valley.grow()
    all.append(of_era(valley, era))
  }

  expect from_home(valley, 2)
    == ["A young pear blossoms on the stump.", "Someone has added a tower."]
  expect from_home(valley, 3) == ["Your house is rebuilt in stone and slate."]
  expect all.count(line => line == "The last lamp goes out in {oldest}.") == 1
}
