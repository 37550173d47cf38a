fn problem(source: Str) -> Text {
  _ = parse(source) catch e { return "{e}" }
  "none"
}

fn with_boats(boats: Str) -> Text { `{"boats":[` + boats + "]}" }

const steady = `"start":5,"speeds":[{"at":0,"speed":4.5}]`

test "a boat needs only a lane, a start and a speed" {
  race = parse(with_boats("\{\"lane\":3,{steady}}"))
  expect race.camera == Camera {}
  expect race.boats == [Boat { lane: 3, start: 5, speeds: [SpeedPoint { at: 0, speed: 4.5 }] }]
}

test "a race needs boats, each in its own lane" {
  boats = each("", "\{\"lane\":3,{steady}},\{\"lane\":3,{steady}}")
  expect problem(with_boats(boats)).contains("no two in the same lane")
}

test "speeds have to be in order of time" {
  speeds =
    each("", `{"at":1,"speed":1},{"at":1,"speed":2}`, `{"at":2,"speed":1},{"at":1,"speed":2}`)
  boat = `{"lane":1,"start":5,"speeds":[` + speeds + "]}"
  expect problem(with_boats(boat)).contains("each later than the one before")
}

test "a bow can't start on or over the line" {
  boat = `{"lane":1,"speeds":[{"at":0,"speed":1}],"start":` + each("0", "-1") + "}"
  expect problem(with_boats(boat)).starts_with(`"boats[0].start"`)
}

test "a name can't move the terminal's cursor" {
  name = each(`a\nb`, `a\rb`, `a\u001b[2J`)
  expect problem(with_boats("\{\"lane\":1,\"name\":\"{name}\",{steady}}")).contains("one line")
}

test "a misspelled field is refused" {
  expect problem(with_boats("\{\"lane\":1,\"nmae\":\"Ada\",{steady}}")).contains("isn't allowed")
}

test "a hull needs room for its crew" {
  boat = "\{\"lane\":1,{steady},\"hull\":\{\"paddlers\":4,\"length\":"
  expect problem(with_boats(boat + "4.799}}")).contains("1.1 m for each paddler")
  expect problem(with_boats(boat + "4.8}}")) == "none"
}
