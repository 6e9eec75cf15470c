// A border crossing, as the owner posts it.
import json { Json }
import ./calendar { LocalDate }
import ./country { Country }

pub type Kind = arrival | departure

pub data Crossing is Json { kind: Kind, country: Country, date: LocalDate }
