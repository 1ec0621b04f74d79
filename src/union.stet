// The map of a union: its villages and shelters, and the paths between them.
import graph
import ./storm_time { Hour }

// Each of these is a position in one of the Union's lists.
pub type PlaceId = distinct Int
pub type PathId = distinct Int

// `capacity` is how many residents a shelter holds. A village has none.
pub data Place { id: PlaceId, name: Text, capacity: u16 = 0 }

pub fn Place.is_shelter(self) -> Bool { @capacity > 0 }

pub type Ground = low | middle | high

pub data Footpath {
  id: PathId,
  name: Text,
  ends: (PlaceId, PlaceId),
  minutes: u8,
  ground: Ground,
  floods_in: Hour?,
}

// A path floods as its hour begins, and stays under water.
pub fn Footpath.is_flooded(self, hour: Int) -> Bool { @floods_in is some(first) and first <= hour }

pub fn Footpath.touches(self, place: PlaceId) -> Bool { @ends.0 == place or @ends.1 == place }

pub fn Footpath.other_end(self, from: PlaceId) -> PlaceId {
  if @ends.0 == from { @ends.1 } else { @ends.0 }
}

pub data Union { name: Text, places: List<Place>, paths: List<Footpath> }

pub fn Union.place(self, id: PlaceId) -> read Place { @places[Int(id)] }

pub fn Union.path(self, id: PathId) -> read Footpath { @paths[Int(id)] }

pub fn Union.shelters(self) -> List<PlaceId> {
  @places.filter(place => place.is_shelter()).map(place => place.id)
}

pub fn Union.flooded(self, hour: Int) -> List<PathId> {
  @paths.filter(path => path.is_flooded(hour)).map(path => path.id)
}

// The map as the team knows it in that hour. They see water rising an hour ahead, and no further.
pub fn Union.as_seen_in(self, hour: Int) -> Union {
  paths = @paths.map(path => Footpath {
    ..path,
    floods_in: if path.is_flooded(hour + 1) { path.floods_in } else { none },
  })

  Union { ..self, paths }
}

// Returns the path to take from `from`, on the quickest way to the nearest of `goals` that uses
// none of the paths in `avoid`. Returns none if there's no such way, or `from` is itself a goal.
pub fn Union.next_path(self, from: PlaceId, goals: [PlaceId], avoid: [PathId]) -> PathId? {
  open = @paths.filter(path => not avoid.has(path.id))
  edges = open.map(path => (Int(path.ends.0), Int(path.ends.1)))
  network = graph.Network.undirected(@places.size, edges) else panic("paths end at places")

  // allow(slow-guard): there are only a few goals.
  ways = network.shortest_paths(goals.map(goal => Int(goal)), open.map(path => u32(path.minutes)))

  // The search began at the goals, so its last step is the walker's first.
  (_, edge) = try ways.last_step(Int(from))
  open[edge].id
}
