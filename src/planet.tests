import random

fn with_fields(fields: Str) -> Text { `{"name": "P", "tilt": 98, "year": 360, ` + fields + "}" }

fn refusal(source: Str) -> Text {
  _ = parse(source) catch e { return "{e}" }
  "accepted"
}

test "a planet needs only a name, a tilt and a year" {
  planet = parse(`{"name": "Plain", "tilt": 23.5, "year": 365}`)
  expect planet.name == "Plain" and planet.tilt == 23.5 and planet.year == 365.0
  expect planet.flattening == 0.0 and planet.rings.is_empty() and planet.moons.is_empty()
}

test "rings may touch, and come in any order" {
  rings =
    `"rings": [{"inner": 2, "outer": 3, "opacity": 1}, {"inner": 1, "outer": 2, "opacity": 0}]`
  expect parse(with_fields(rings)).rings.size == 2
}

test "a planet that can't exist is refused with the reason" {
  moon = `{"name": "A", "radius": 0.1, "orbit": 2, "period": 1}`
  ring = `{"inner": 1.5, "outer": 2, "opacity": 0.5}`
  (source, reason) = each(
    (`{"name": "P", "tilt": 181, "year": 1}` + "", "must be 0 to 180"),
    (`{"name": "P", "tilt": 1, "year": 0}` + "", "must be more than 0"),
    (`{"name": " ", "tilt": 1, "year": 1}` + "", "can't be blank"),
    (`{"name": "a\nb", "tilt": 1, "year": 1}` + "", "control characters"),
    (with_fields(`"flattening": 1`), "less than 1"),
    (with_fields(`"flatening": 0.1`), "flatening"),
    (with_fields(`"color": "transparent"`), "can't be transparent"),
    (with_fields(`"bands": [{"from": 10, "to": 0, "color": "red"}]`), "must be south of"),
    (with_fields("\"rings\": [{ring.replace("1.5", "0.9")}]"), "must be 1 to"),
    (with_fields("\"rings\": [{ring.replace("1.5", "2")}]"), "must be less than"),
    (with_fields("\"rings\": [{ring.replace("0.5", "1.1")}]"), "must be 0 to 1"),
    (with_fields("\"rings\": [{ring}, {ring}]"), "can't overlap"),
    (with_fields("\"moons\": [{moon.replace("2", "1.05")}]"), "must clear the planet"),
    (with_fields("\"moons\": [{moon}, {moon}]"), "must have different names"),
  )
  expect refusal(source).contains(reason)
}

// Every field is given, and no two have the same value.
const complete = """
  \{"name": "P", "tilt": 98, "year": 360, "flattening": 0.1,
  "bands": [\{"from": -10, "to": 10, "color": "red"}],
  "rings": [\{"inner": 1.5, "outer": 2, "opacity": 0.5, "color": "tan"}],
  "moons": [\{"name": "M", "radius": 0.2, "orbit": 3, "period": 4, "phase": 5, "inclination": 6,
  "node": 7, "color": "gray"}]}
  """

test "a value that's just out of range is refused, by the name of its field" {
  (field, good, bad) = each(
    ("tilt", "98", each("-0.001", "180.001")),
    ("year", "360", each("0", "1e999")),
    ("flattening", "0.1", each("-0.001", "1")),
    ("from", "-10", "-90.001"),
    ("to", "10", "90.001"),
    ("inner", "1.5", "0.999"),
    ("outer", "2", "1000001"),
    ("opacity", "0.5", each("-0.001", "1.001")),
    ("name", `"M"`, `""`),
    ("radius", "0.2", each("0", "1.001")),
    ("orbit", "3", "1000001"),
    ("period", "4", each("0", "-1")),
    ("phase", "5", each("-360.001", "360.001")),
    ("inclination", "6", each("-0.001", "180.001")),
    ("node", "7", each("-360.001", "360.001")),
    ("color", each(`"red"`, `"tan"`, `"gray"`), `"#ffffff80"`),
  )
  expect refusal(complete) == "accepted"
  expect refusal(complete.replace("\"{field}\": {good}", "\"{field}\": {bad}")).contains(field)
}

test "a moon of any size is accepted just when its gap is at least a billionth" (seed: u32) {
  // These count steps of 1e-15 radii, so that the file has the exact decimals.
  (whole, billionth) = (10.pow(15), 10.pow(6))
  var rng = random.new(seed)
  (radius, gap) = (1 + rng.below(whole), each(0, billionth) + each(-1, 0, 1))
  place = "\"radius\": {radius}e-15, \"orbit\": {whole + radius + gap}e-15"
  verdict = refusal(with_fields(`"moons": [{"name": "M", "period": 1, ` + place + "}]"))
  expect verdict.ends_with(if gap < billionth { "must clear the planet" } else { "accepted" })
}
