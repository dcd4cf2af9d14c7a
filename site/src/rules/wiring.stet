// Which fiber has connected to which landing place, and the picture that those connections carry.
// Other modules can only change a Wiring by `connect` and `set_capacities`, so its rules hold
// however the tips behave.

// How brightly one of the eye's cells is lit.
pub type Light = u8

// `places` has an entry for each fiber, which is none until it connects. `capacities` and `loads`
// have one for each landing place.
pub type Wiring {
  pub readonly places: List<Size?>,
  pub readonly capacities: List<Size>,
  pub readonly loads: List<Size>,
}
  claim @loads.size == @capacities.size
  claim every landing in @places {
    if landing is some(place) { place < @loads.size }
  }
  // A place's load is the number of fibers that are really connected to it.
  claim every place in 0..@loads.size {
    @loads[place] == @places.count(landing => landing == place)
  }
  // No landing place exceeds its capacity.
  claim every place in 0..@loads.size { @loads[place] <= @capacities[place] }

pub fn Wiring.new(fiber_count: Size, take capacities: List<Size>) -> Wiring {
  claim result.places.size == fiber_count and result.capacities == capacities
  claim every landing in result.places { landing is none }

  loads: List<Size> = List.filled(capacities.size, 0)
  Wiring { places: List.filled(fiber_count, none), capacities, loads }
}

pub fn Wiring.has_vacancy(self, place: Size) -> Bool { @loads[place] < @capacities[place] }

// Every connection of the earlier wiring is still there.
pub spec fn Wiring.keeps_connections_of(self, earlier: Wiring) -> Bool {
  @places.size == earlier.places.size
    and @loads.size == earlier.loads.size
    and (every fiber, landing in earlier.places { landing is none or @places[fiber] == landing })
    and every place, load in earlier.loads { @loads[place] >= load }
}

// With the same capacities too, no place has gained a vacancy.
pub spec fn Wiring.extends(self, earlier: Wiring) -> Bool {
  @keeps_connections_of(earlier) and @capacities == earlier.capacities
}

// A connection can't be broken, so a place that holds more than is wanted keeps them, and is full.
pub fn Wiring.set_capacities(edit self, wanted: [Size]) {
  require wanted.size == @capacities.size

  claim identical(self, Wiring { ..old self, capacities: @capacities })
  claim every place, load in @loads { @capacities[place] == max(wanted[place], load) }

  @capacities = List.filled_by(wanted.size, place => max(wanted[place], @loads[place]))
}

// Returns false, and changes nothing, if the fiber has connected before or the place is full.
pub fn Wiring.connect(edit self, fiber: Size, place: Size) -> Bool {
  require fiber < @places.size and place < @capacities.size

  claim result == (old @places[fiber] is none and old @loads[place] < @capacities[place])
  claim if result { @places[fiber] == place } else { identical(self, old self) }
  claim @capacities == old @capacities and @places.size == old @places.size
  claim every other in 0..@places.size { other == fiber or @places[other] == (old @places)[other] }

  // A connection that has formed is never moved or broken.
  claim @extends(old self)

  if @places[fiber] is not none or not @has_vacancy(place) { return false }
  @places[fiber] = place
  @loads[place] += 1
  true
}

// The light that reaches one place through the first `count` fibers.
pub spec fn carried(places: [Size?], shown: [Light], place: Int, count: Int) -> Int {
  range_list(0, count).sum(fiber => if places[fiber] == place { Int(shown[fiber]) } else { 0 })
}

pub spec fn Wiring.is_unlit(self, shown: [Light]) -> Bool {
  every fiber, landing in @places { landing is none or shown[fiber] == 0 }
}

// Given the light on each fiber's cell in the eye, this returns the light at each landing place.
pub fn Wiring.transmit(self, shown: [Light]) -> List<Int> {
  require shown.size == @places.size

  claim result.size == @loads.size
  claim every place in 0..result.size {
    result[place] == carried(@places, shown, place, shown.size)
  }

  // Nothing shows where no fiber has landed, or anywhere if only loose fibers are lit.
  claim every place in 0..result.size { @loads[place] > 0 or result[place] == 0 }
  claim if @is_unlit(shown) {
    every light in result { light == 0 }
  }

  var received = List.filled(@loads.size, 0)
  for fiber, landing in @places {
    if landing is some(place) { received[place] += shown[fiber] }
  }

  received
}
