const sideways = Planet { name: "P", tilt: 98.0, year: 360.0 }

expect season(sideways, 0.0) == "Northern spring equinox"
expect season(sideways, 89.0) == "Northern spring"
expect season(sideways, 90.0) == "Northern summer solstice"
expect season(sideways, 181.0) == "Northern autumn"
expect season(sideways, 359.9) == "Northern winter"
expect season(sideways, 360.0.nextafter(0.0)) == "Northern spring equinox"
expect season(Planet { ..sideways, tilt: each(0.0, 180.0) }, 90.0) == "No seasons"

expect sunlight(sideways, 180.0) == "Day 180: Sun over the equator"
expect sunlight(sideways, 90.0) == "Day 90: Sun over 82°N, never sets beyond 8°N"

expect sunlight(Planet { ..sideways, tilt: 23.4 }, 270.0)
  == "Day 270: Sun over 23.4°S, never sets beyond 66.6°S"
