// The stakes that the viewer sets in the ground for the next flash to answer, and where they may
// go.
import ./places { Place, Spot, hill, paces_between, porch }

pub type Kind = oak | town

pub data Stake { kind: Kind, place: Place }

const most_oaks = 12
const most_towns = 3

// A stake keeps this many paces from the porch, from the hill, and from any stake or oak of yours.
const from_porch = 200
const from_hill = 100
const elbow_room = 40

// A town of yours is never founded nearer than this to another, nor another to it.
pub const between_towns = 150

// A touch pulls up a stake that's under this many paces away.
const reach = 40

pub table Refusal | words: Str {
  garden          | "That's your garden."
  hilltop         | "Nothing lasts on the storm's hill."
  water           | "That's water."
  taken           | "That ground is taken."
  near_town       | "Too near another town."
  enough_oaks     | "You have twelve oaks already."
  enough_towns    | "You have three towns already."
}

// What a new stake has to keep clear of. That's the stakes that await a flash, and what's alive in
// the latest one: the viewer's oaks, and every town, of which `own_towns` are the viewer's.
pub data Neighbors { stakes: List<Stake>, oaks: List<Place>, towns: List<Place>, own_towns: Size }

// The first reason that applies, or none if the stake may be set.
pub fn refusal_of(stake: Stake, is_in_water: Bool, near: Neighbors) -> Refusal? {
  (kind, place) = (stake.kind, stake.place)
  if paces_between(place, porch) < from_porch { return :garden }
  if paces_between(place, hill) < from_hill { return :hilltop }
  if is_in_water { return :water }
  if near.stakes.any(other => paces_between(place, other.place) < elbow_room)
      or near.oaks.any(oak => paces_between(place, oak) < elbow_room) {
    return :taken
  }

  alike = near.stakes.filter(other => other.kind == kind)
  match kind {
    :oak => if near.oaks.size + alike.size >= most_oaks { return :enough_oaks }
    :town => {
      if alike.any(other => paces_between(place, other.place) < between_towns)
          or near.towns.any(town => paces_between(place, town) < between_towns) {
        return :near_town
      }

      if near.own_towns + alike.size >= most_towns { return :enough_towns }
    }
  }

  none
}

// Which of these stakes a touch pulls up: the nearest that's in reach, and in a tie the last.
pub fn touched(stakes: [Stake], spot: Spot) -> Int? {
  nearest = try stakes.map(stake => spot.paces_to(stake.place)).min()
  if nearest >= reach { return none }
  stakes.find_last_where(stake => spot.paces_to(stake.place) == nearest)
}

// A bolt answers its stakes in this order, so that the order in which they were set can't change
// what comes of them.
pub fn west_to_east(stakes: [Stake]) -> List<Stake> {
  claim is_permutation(result, stakes)

  stakes.sorted_by(stake => (stake.place.x, stake.place.y))
}
