import random
import ./eclipses { Sighting }
import ./model { Model }
import ./picture
import ./planet { Ring }
import ./random_inputs { random_viewpoint, wandering_planet }
import ./scene { Scene }
import ./solids { Body }

fn pairs_with(other: Body) -> List<Eclipse> {
  [Eclipse { caster: :moon(0), receiver: other }, Eclipse { caster: other, receiver: :moon(0) }]
}

const others: [Body; 3] = [:globe, :rings, :moon(1)]

test "there's an eclipse just when the model has a line of sunlight through both bodies" {
  other = others[each(0..others.size)]
  var rng = random.new(21), eclipsed_count = 0
  for _ in 0..1500 {
    (world, day) = (wandering_planet(edit rng), 100.0 * rng.float())
    expected = Model(world, random_viewpoint(edit rng, field: 3.0), day)
    for eclipse in pairs_with(other) {
      clearance = expected.clearance(eclipse)
      expect outlook(world, eclipse, day).is_eclipsed == (clearance < 0.0)
      if clearance < 0.0 { eclipsed_count += 1 }
    }
  }

  expect eclipsed_count > 20
}

test "an eclipse starts and ends where the model has the shadow just touch" {
  eclipse = pairs_with(others[each(0..others.size)])[each(0, 1)]
  var rng = random.new(22), contact_count = 0
  while contact_count < 100 {
    world = wandering_planet(edit rng)
    var inside = 1.0 + 100.0 * rng.float(), outside = inside + [-0.5, 0.5][rng.below(2)]
    if not outlook(world, eclipse, inside).is_eclipsed { continue }
    if outlook(world, eclipse, outside).is_eclipsed { continue }

    while (outside - inside).abs() > 1e-6 {
      middle = (inside + outside) / 2.0
      if outlook(world, eclipse, middle).is_eclipsed { inside = middle } else { outside = middle }
    }

    viewpoint = random_viewpoint(edit rng, field: 3.0)
    expect Model(world, viewpoint, inside).clearance(eclipse) < 0.0
    expect Model(world, viewpoint, outside).clearance(eclipse) > 0.0
    contact_count += 1
  }
}

test "no eclipse starts or ends while the outlook says that it's steady" (seed: u32) {
  var rng = random.new(seed)
  for _ in 0..30 {
    (world, day) = (wandering_planet(edit rng), 100.0 * rng.float())
    for eclipse in others.flat_map(pairs_with) {
      now = outlook(world, eclipse, day)
      for share in [rng.float(), 0.999] {
        later = day + share * min(now.steady_days, 1000.0)
        expect outlook(world, eclipse, later).is_eclipsed == now.is_eclipsed
      }
    }
  }
}

test "the Sun can be straight over a pole" {
  // On day 90 this moon is over the north pole too.
  moon = Moon { name: "M", radius: 0.1, orbit: 3.0, period: 360.0, inclination: 90.0 }
  world = Planet { name: "P", tilt: 90.0, year: 360.0, moons: [moon] }
  expect pairs_with(:globe).map(pair => outlook(world, pair, 90.0).is_eclipsed) == [true, false]
}

test "a moonlet in the rings shades them and is shaded for good, unless the planet has no tilt" {
  (tilt, is_eclipsed) = each((26.0, true), (0.0, false), (180.0, false))
  moon = Moon { name: "M", radius: 1e-12, orbit: 1.7, period: 0.5, inclination: each(0.0, 180.0) }
  ring = Ring { inner: 1.5, outer: 2.0, opacity: each(0.0, 0.5) }
  world = Planet { name: "P", tilt, year: 360.0, rings: [ring], moons: [moon] }
  for eclipse in pairs_with(:rings) {
    for day in [0.0, 10.1, 180.0] {
      expect outlook(world, eclipse, day) == Outlook { is_eclipsed, steady_days: F64.infinity() }
    }
  }
}

test "the timing never misses a moon's eclipse that a picture shows" {
  var rng = random.new(26), seen_count = 0
  for _ in 0..200 {
    (world, day) = (wandering_planet(edit rng), 100.0 * rng.float())
    view = Scene(world, random_viewpoint(edit rng, field: 4.0), day)
    for Sighting { eclipse, .. } in picture.render(view, 16).sightings {
      if not eclipse.involves_moon() { continue }

      expect outlook(world, eclipse, day).is_eclipsed
      seen_count += 1
    }
  }

  expect seen_count > 50
}
