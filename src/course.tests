import ./verdict

fn lessons_of(seed: Int, length: Length) -> List<Lesson> {
  var rng = random.new(seed)
  share_lessons(edit rng, length)
}

test "the lessons are shared as evenly as possible" (seed: Int, length: Length) {
  lessons = lessons_of(seed, length)
  expect lessons.size == length
  for lesson in Lesson.all {
    expect length / 4 <= lessons.count(other => other == lesson) <= length.ceil_div(4)
  }
}

test "any lesson can come anywhere, in a set of any length" {
  length = Length(each(1, 2, 5, 8))
  for index in 0..length {
    expect Set.of(List.filled_by(60, seed => lessons_of(seed, length)[index].name)).size == 4
  }
}

test "the lessons don't come round in turn" {
  expect any seed in 0..10 { lessons_of(seed, 8)[..4] != lessons_of(seed, 8)[4..] }
}

test "each exercise is numbered, and has its lesson" {
  (seed, size) = (each(7, -1, Int.max_value(), Int.min_value()), FieldSize(each(3, 9)))
  heats = races(seed, 5, size)
  expect heats == races(seed, 5, size) and heats.size == 5
  for index, lesson in lessons_of(seed, 5) {
    expect heats[index].title == "Exercise {index + 1}" and heats[index].boats.size == size
    expect seeded.teaches(verdict.judge(heats[index]), lesson)
  }
}

test "no race comes twice, even in neighboring seeds' sets" {
  var seen = Set<Text>()
  for seed in -2..=2 {
    for heat in races(seed, 40, 3) { seen.add(Race { ..heat, title: "" }.to_file()) }
  }

  expect seen.size == 5 * 40
}

// Trainers pass seeds to each other, so a change that breaks this test changes their sets.
test "a seed keeps its set from one version to the next" {
  expect races(7, 4, 3).map(heat => heat.boats[0].start.units) == [4384, 10_424, 5171, 9283]
}
