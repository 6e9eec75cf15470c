// A border crossing, as the owner posts it.
import json { Json }
import ./calendar { LocalDate }
import ./country { Country }

pub type Kind = arrival | departure

pub data Crossing is Json { kind: Kind, country: Country, date: LocalDate }

pub fn Kind.opposite(self) -> Kind {
  match self {
    :arrival => :departure
    :departure => :arrival
  }
}

pub fn Crossing.is_departure_from(self, country: Str) -> Bool {
  @kind == :departure and @country == country
}
