// Decides which eclipses can be seen.
//
// The tracer records the light that each shadow keeps from a pixel. The shadow is visible there if
// giving that light back would change the pixel's color. So one that's out of the view, hidden, on
// a night side or too faint for the screen doesn't count. Where shadows only show together, the one
// that takes the most light counts.
import shading { Rgb }
import ./canvas { Pixel }
import ./solids { Body }

pub data Eclipse { caster: Body, receiver: Body }

pub fn Eclipse.involves_moon(self) -> Bool { @caster is :moon(_) or @receiver is :moon(_) }

pub data Loss { eclipse: Eclipse, light: Rgb }

// The light that has been gathered for one pixel.
pub type Exposure { pub readonly light: Rgb, pub readonly losses: List<Loss> }

// A finished pixel, and the eclipses that darken it.
pub data Spot { pixel: Pixel, eclipses: List<Eclipse> }

pub fn Exposure.new() -> Exposure { Exposure { light: shading.black, losses: [] } }

pub fn Exposure.add(edit self, light: Rgb) { @light += light }

// Records light that would have reached the pixel but for an eclipse.
pub fn Exposure.withhold(edit self, eclipse: Eclipse, light: Rgb) {
  if @losses.find_where(loss => loss.eclipse == eclipse) is some(at) {
    @losses[at].light += light
  } else {
    @losses.push(Loss { eclipse, light })
  }
}

// Records an eclipse that reaches into the pixel, though it may have taken no light from it.
pub fn Exposure.note(edit self, eclipse: Eclipse) { @withhold(eclipse, shading.black) }

// Whether a body's shadow has taken light from the pixel, or has been noted in it.
pub fn Exposure.has_shadow_of(self, caster: Body) -> Bool {
  @losses.any(loss => loss.eclipse.caster == caster)
}

// The first moon whose shadow is in the pixel in that sense, but doesn't show in the finished spot.
pub fn Exposure.unseen_moon(self, spot: Spot) -> Body? {
  for loss in @losses {
    caster = loss.eclipse.caster
    if caster is :moon(_) and not spot.eclipses.any(seen => seen.caster == caster) { return caster }
  }

  none
}

// Takes away the light that a body's shadow took in a closer look at the same pixel.
pub fn Exposure.cast_shadow(edit self, caster: Body, measured: Exposure) {
  for loss in measured.losses {
    if loss.eclipse.caster != caster { continue }

    // At an outline, the closer look may have found light that this one never had.
    taken = loss.light.min(@light)
    @light -= taken
    @withhold(loss.eclipse, taken)
  }
}

// The light that there would be with no shadows.
fn Exposure.unshaded(self) -> Rgb {
  var light = @light
  for loss in @losses { light += loss.light }
  light
}

// `gain` turns the light that was gathered into light on the screen.
pub fn Exposure.develop(self, gain: F32) -> Spot {
  claim result.pixel == Pixel.of(@light * gain)

  // An eclipse is named if the pixel would look different without it.
  claim every loss in @losses {
    if Pixel.of((@light + loss.light) * gain) != result.pixel { result.eclipses.has(loss.eclipse) }
  }

  // No other is named, except for just one of several that only show together.
  claim every eclipse in result.eclipses {
    any loss in @losses {
      loss.eclipse == eclipse
        and (Pixel.of((@light + loss.light) * gain) != result.pixel
          or (result.eclipses.size == 1 and Pixel.of(@unshaded() * gain) != result.pixel))
    }
  }

  // A pixel with no eclipse looks just as it would with no shadows.
  claim if result.eclipses.is_empty() { result.pixel == Pixel.of(@unshaded() * gain) }

  pixel = Pixel.of(@light * gain)
  visible = @losses.filter(loss => Pixel.of((@light + loss.light) * gain) != pixel)
  if visible.is_empty()
      and @losses.max_by(loss => loss.light.r + loss.light.g + loss.light.b) is some(deepest)
      and Pixel.of(@unshaded() * gain) != pixel {
    return Spot { pixel, eclipses: [deepest.eclipse] }
  }

  Spot { pixel, eclipses: visible.map(loss => loss.eclipse) }
}

pub data Sighting { eclipse: Eclipse, pixel_count: Size }

// Lists the eclipses that darken any of these pixels.
pub fn sightings(spots: [Spot]) -> List<Sighting> {
  // Each one that's listed falls on a pixel, and its count is right.
  claim every sighting in result {
    sighting.pixel_count > 0
      and sighting.pixel_count == spots.count(spot => spot.eclipses.has(sighting.eclipse))
  }

  // None is left out.
  claim every spot in spots {
    every eclipse in spot.eclipses { result.any(sighting => sighting.eclipse == eclipse) }
  }

  // None is listed twice.
  claim every at in 0..result.size {
    every earlier in 0..at { result[earlier].eclipse != result[at].eclipse }
  }

  var seen = Set<Eclipse>()
  for spot in spots { seen.extend(spot.eclipses) }
  seen.keys().map(eclipse => Sighting {
    eclipse,
    pixel_count: spots.count(spot => spot.eclipses.has(eclipse)),
  })
}

test "small losses add up, and one that's too faint to show isn't named" {
  (faint, summed) =
    (Eclipse { caster: :rings, receiver: :globe }, Eclipse { caster: :moon(0), receiver: :globe })
  var exposure = Exposure()
  exposure.add(shading.gray(0.5))
  exposure.withhold(faint, shading.gray(0.001))
  for _ in 0..10 { exposure.withhold(summed, shading.gray(0.001)) }
  expect exposure.develop(1.0).eclipses == [summed]
}
