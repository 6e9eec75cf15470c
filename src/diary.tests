// Invents her real travels, and keeps a diary of them beside the crossings.
import ./counting { PartialDays }
import ./crossing { Crossing }
import ./notation { crossings_of }

const world = ["EE", "LV", "GB", "US"]

pub type Hop = Int where 1 <= it <= 3
pub type Move = sleep | cross(Hop) | cross_overnight(Hop) | day_trip(Hop)

// The diary has each day's places in order, with "" for a journey.
pub type Travels { here: Int = 0, diary: List<List<Text>> = [["EE"], ["EE"]], log: Text = "+EE:0" }

pub fn Travels.new(moves: [Move]) -> Travels {
  var travels = Travels {}
  for move in moves { travels.make(move) }
  travels
}

fn Travels.make(edit self, move: Move) {
  match move {
    :sleep => @diary.push([world[@here]])
    :cross(hop) => @cross(hop, is_overnight: false)
    :cross_overnight(hop) => @cross(hop, is_overnight: true)
    :day_trip(hop) => {
      for part in [Move.sleep, :cross(hop), :cross(world.size - hop), :sleep] { @make(part) }
    }
  }
}

pub fn Travels.today(self) -> Int { @diary.size - 1 }

pub fn Travels.crossings(self) -> List<Crossing> { crossings_of(@log) }

fn Travels.cross(edit self, hop: Hop, is_overnight: Bool) {
  @log.add(" -{world[@here]}:{@today()}")
  if is_overnight {
    @diary[@today()].push("")
    @diary.push([""])
  }

  @here = (@here + hop) % world.size
  @diary[@today()].push(world[@here])
  @log.add(" +{world[@here]}:{@today()}")
}

fn is_baltic(place: Str) -> Bool { place == "EE" or place == "LV" }

pub fn Travels.real_count(self, partial_days: PartialDays) -> Int {
  @diary[1..].count(places => match partial_days {
    :both => places.any(place => is_baltic(place))
    :arrival => is_baltic(places[places.size - 1])
    :departure => is_baltic(places[0])
    :neither => places.all(place => is_baltic(place))
  })
}

// Each list of this many moves that can be made from the choices.
pub fn every_way(choices: [Move], size: Int) -> List<List<Move>> {
  List.filled_by(choices.size.pow(size), number => {
    List.filled_by(size, i => choices[number / choices.size.pow(i) % choices.size])
  })
}
