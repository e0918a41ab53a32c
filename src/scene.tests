import random
import ./model { Model, random_planet }
import ./planet { Ring }

test "every shadow is where the model puts it" {
  faint_rings: List<Ring> = [
    Ring { inner: 2.2, outer: 2.5, opacity: 0.05 },
    Ring { inner: 3.4, outer: 3.8, opacity: 0.03 },
  ]
  var rng = random.new(1), kinds = Set<Eclipse>()
  for _ in 0..400 {
    world = random_planet(edit rng, faint_rings)
    (day, azimuth, elevation) =
      (200.0 * rng.float(), 360.0 * rng.float(), 180.0 * rng.float() - 90.0)
    viewpoint = Viewpoint { azimuth, elevation, follows_sun: rng.below(2) == 0, field: 4.0 }
    (view, plain) = (Scene(world, viewpoint, day), Model(world, viewpoint, day))
    for _ in 0..1000 {
      (x, y) = (8.0 * rng.float() - 4.0, 8.0 * rng.float() - 4.0)
      var exposure = Exposure()
      view.trace(view.ray(view.camera.point_at(x, y)), 1.0, edit exposure)
      expected = plain.shadows(x, y)
      expect Set.of(exposure.losses.map(loss => loss.eclipse)) == expected
      kinds.add_all(expected)
    }
  }

  expect kinds.size == 12  // Each of the four bodies has shaded each of the others.
}
