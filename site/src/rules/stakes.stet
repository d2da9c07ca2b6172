// The stakes that the viewer sets in the ground, for the next flash to answer.
import ./places { Place }

pub type Kind = oak | town

pub data Stake { kind: Kind, place: Place }
