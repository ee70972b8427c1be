// A slow model, written from the spec, that lists every possible world. It has its own arithmetic,
// and uses nothing of the package's.

// `weighted` holds (distance, weight) pairs. The item is absent in `absent` out of `out_of` cases.
pub data Sketch { weighted: List<(Int, Int)>, absent: Int, out_of: Int }

// Each item has a distance, or none if it's absent. One that's farther than the limit gets no
// place.
pub data World { distances: List<Int?>, weight: Int, limit: Int? }

// Returns the worlds that can happen.
pub fn all_worlds(sketches: [Sketch], limit: Int? = none) -> List<World> {
  var worlds: List<World> = [World { distances: [], weight: 1, limit }]
  for sketch in sketches {
    var longer = List<World>()
    for world in worlds {
      for (distance, weight) in outcomes(sketch) {
        longer.push(World {
          distances: world.distances + [distance],
          weight: world.weight * weight,
          limit,
        })
      }
    }

    worlds = longer.filter(world => world.weight > 0)
  }

  worlds
}

fn outcomes(sketch: Sketch) -> List<(Int?, Int)> {
  var found: List<(Int?, Int)> = [(none, sketch.absent * sketch.weighted.sum(pair => pair.1))]
  for (distance, weight) in sketch.weighted {
    found.push((distance, (sketch.out_of - sketch.absent) * weight))
  }

  found
}

pub fn World.is_too_far(self, distance: Int) -> Bool { @limit is some(most) and distance > most }

pub fn World.is_among_closest(self, item: Int, closest: Int) -> Bool {
  own = @distances[item] else return false
  if @is_too_far(own) { return false }

  var nearer = 0
  for other, distance in @distances {
    if distance is some(away) and (away < own or (away == own and other < item)) { nearer += 1 }
  }

  nearer < closest
}

pub fn weight_of(worlds: [World]) -> Int { worlds.sum(world => world.weight) }

pub fn weight_among_closest(worlds: [World], item: Int, closest: Int) -> Int {
  worlds.sum(world => if world.is_among_closest(item, closest) { world.weight } else { 0 })
}

// The doubt about these items that's left among these worlds, times the square of their weight.
pub fn doubt(worlds: [World], closest: Int, items: [Size]) -> Int {
  var sum = 0
  for item in items {
    inside = weight_among_closest(worlds, item, closest)
    sum += inside * (weight_of(worlds) - inside)
  }

  sum
}

// Returns a list of worlds for each thing that a measurement of the item could show.
pub fn split_by_measuring(worlds: [World], item: Int) -> List<List<World>> {
  worlds.group_by(world => world.distances[item]).values()
}
