const north = `{"name": "north", "command": "read"}`
const low = `{"name": "low", "channels": 3, "command": "analyze"}`
const high = `{"name": "high", "channels": 5, "command": "analyze"}`

fn parse(antennas: Str, bands: Str) -> Plan {
  json.decode_strict<Plan>("\{\"antennas\": [{antennas}], \"bands\": [{bands}]}")
}

fn refusal(antennas: Str, bands: Str) -> Text {
  _ = parse(antennas, bands) catch e { return "{e}" }
  "accepted"
}

test "bands take consecutive channels" {
  plan = parse(north, "{low}, {high}")
  expect plan.channels() == 8
  expect plan.band_channels() == [Channels { first: 0, end: 3 }, Channels { first: 3, end: 8 }]
}

test "a plan that can't be run is refused" {
  expect refusal("", low).contains("at least one antenna")
  expect refusal(north, "").contains("at least one band")
  expect refusal("{north}, {north}", low).contains("two antennas")
  expect refusal(north, "{low}, {low}").contains("two bands")
  expect refusal(north, low.replace("3", "0")).contains("channels")
  expect refusal(north, "{low.replace("3", "4294967295")}, {high}").contains("more channels")
  expect refusal(north.replace("north", "far north"), low).contains("one word")
  expect refusal(north.replace("read", " "), low).contains("shell command")
}
