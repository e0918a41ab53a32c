import random
import ./measures { difference }
import ./model { Model }
import ./planet { Ring }
import ./random_inputs { colorful_planet, random_planet, random_viewpoint }

test "every shadow is where the model puts it" {
  faint_rings: List<Ring> = [
    Ring { inner: 2.2, outer: 2.5, opacity: 0.05 },
    Ring { inner: 3.4, outer: 3.8, opacity: 0.03 },
  ]
  var rng = random.new(1), kinds = Set<Eclipse>()
  for _ in 0..400 {
    world = random_planet(edit rng, faint_rings)
    (day, azimuth, elevation) =
      (200.0 * rng.float(), 360.0 * rng.float(), 180.0 * rng.float() - 90.0)
    viewpoint = Viewpoint { azimuth, elevation, follows_sun: rng.below(2) == 0, field: 4.0 }
    (view, plain) = (Scene(world, viewpoint, day), Model(world, viewpoint, day))
    for _ in 0..1000 {
      (x, y) = (8.0 * rng.float() - 4.0, 8.0 * rng.float() - 4.0)
      var exposure = Exposure()
      view.trace(view.ray(view.camera.point_at(x, y)), 1.0, edit exposure)
      expected = plain.shadows(x, y)
      expect Set.of(exposure.losses.map(loss => loss.eclipse)) == expected
      kinds.add_all(expected)
    }
  }

  expect kinds.size == 12  // Each of the four bodies has shaded each of the others.
}

// The model's sum for a ring is good to one part in 8,000.
const leeway: F32 = 0.0003

test "each ray gets as much light as the model gives it, and each shadow takes as much" {
  var rng = random.new(6), kinds = Set<Eclipse>()
  for _ in 0..400 {
    (world, viewpoint) = (colorful_planet(edit rng), random_viewpoint(edit rng, field: 4.0))
    day = if rng.below(10) == 0 { 50.0 * F64(rng.below(4)) } else { 200.0 * rng.float() }
    (view, plain) = (Scene(world, viewpoint, day), Model(world, viewpoint, day))
    for _ in 0..500 {
      reach = [1.5, 4.0][rng.below(2)]
      (x, y) = (reach * (2.0 * rng.float() - 1.0), reach * (2.0 * rng.float() - 1.0))
      var exposure = Exposure()
      view.trace(view.ray(view.camera.point_at(x, y)), 1.0, edit exposure)
      expected = plain.light(x, y)
      expect difference(exposure.light, expected.arriving) < leeway

      losses = Map.of(exposure.losses, loss => (loss.eclipse, loss.light))
      for eclipse in losses.keys() + expected.withheld.keys() {
        wanted = expected.withheld.get(eclipse) else shading.black
        expect difference(losses.get(eclipse) else shading.black, wanted) < leeway
        if wanted.g > 0.05 { kinds.add(eclipse) }
      }
    }
  }

  expect kinds.size == 12
}
