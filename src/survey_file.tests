import ./samples { at, random_survey, to_json }

const sample = `{"name": "Bank", "heading": 30.5, "line_spacing": 100, "point_spacing": 3.125,`
  + ` "cable_length": 600, "boundary": [[0, 0], [900, 0], [900, 900], [0, 900]], "zones": [`
  + `{"name": "Rig", "margin": 50, "circle": {"centre": [400, -0.25], "radius": 20}},`
  + `{"name": "Reef", "margin": 0, "polygon": [[1, 1], [5, 1], [1, 5]]}]}`

// Returns what's wrong with the sample once `part` has been replaced.
fn complaint(part: Str, replacement: Str) -> Text {
  _ = parse(sample.replace(part, replacement)) catch e { return e.message }
  "nothing"
}

test "metres are read as exact millimetres" {
  bank = parse(sample)
  expect (bank.heading, bank.line_spacing, bank.point_spacing) == (30.5, 100_000, 3125)
  expect bank.zones[0].shape == :circle(Position { east: 400_000, north: -250 }, 20_000)
  expect bank.zones.map(zone => zone.reach()) == [70_000, 0]
}

test "every field and every zone is read as it was written" (seed: u32) {
  drawn = random_survey(seed)
  survey = Survey { ..drawn, origin: drawn.origin.map(_ => at(7, -9)) }
  expect parse(to_json(survey)) == survey
}

test "a survey needn't give an origin, zones or whether lines alternate" {
  bare = parse(sample.cut_text(`, "zones"`).0 + "}")
  expect bare.origin is none and bare.zones.is_empty() and not bare.alternate
}

test "the shortest line is as long as the cable, unless the survey says otherwise" {
  expect parse(sample).min_line_length == 600_000
  expect parse(sample.replace("600,", `600, "min_line_length": 75,`)).min_line_length == 75_000
}

test "lines are only sailed either way on request" {
  expect not parse(sample).either_way
  expect parse(sample.replace("600,", `600, "either_way": true,`)).either_way
  expect complaint("600,", `600, "either_way": 1,`).starts_with(`"either_way": `)
}

test "a run-out is 0 unless it's given, and can be up to 100,000,000 m" {
  expect parse(sample).run_out == 0
  expect parse(sample.replace("600,", `600, "run_out": 100000000,`)).run_out == max_length
  expect complaint("600,", "600, \"run_out\": {each("-1", "-0.001", "100000000.001")},")
    == `"run_out": must be 0 to 100000000`
}

test "there are three decimals unless the survey asks for fewer, and its own figures keep theirs" {
  expect parse(sample).decimals == 3
  decimals = each(0..=3)
  expect parse(sample.replace("600,", "600, \"decimals\": {decimals},"))
    == Survey { ..parse(sample), decimals }
}

test "a value that's out of range is named" {
  expect complaint("30.5", "361") == `"heading": must be 0 to 360`
  expect complaint("3.125", "0") == `"point_spacing": must be 0.001 to 100000000`
  expect complaint("3.125", "3.1255").starts_with(`"point_spacing": `)
  expect complaint("50,", "-1,") == `"zones[0].margin": must be 0 to 100000000`
  expect complaint("400", "100000001").ends_with("must be -100000000 to 100000000")
  expect complaint("Rig", `a\nb`) == `"zones[0].name": must be one line of text`
}

test "a slip can't drop a zone or its margin" {
  expect complaint(`"zones"`, `"zone"`).contains("zone")
  expect complaint("}]}", `}], "zones": []}`) == `"zones": appears twice`
  expect complaint(`"margin": 50,`, "") == `"zones[0].margin": is needed`
  expect complaint(`"margin": 50,`, `"margin": 50, "polygon": [],`)
    == `zone "Rig" needs either a circle or a polygon`
}

test "a polygon that's not a simple ring is refused" {
  expect complaint(", [1, 5]", "") == `zone "Reef" needs at least three different corners`
  expect complaint("[900, 0], [900, 900]", "[900, 900], [900, 0]")
    == "the boundary crosses or touches itself, at the edges that leave [0.000, 0.000] and "
      + "[900.000, 0.000]"
}

test "a damaged file is read or refused, and never panics" (position: u16, new_byte: u8?) {
  var source = copy sample.bytes
  at = Int(position) % source.size
  if new_byte is some(byte) { source[at] = byte } else { source.truncate(at) }
  _ = parse(source) catch e { expect not e.message.is_empty() }
}
