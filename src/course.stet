// A set of exercises for a class, made from one seed.
import random { Rng }
import ./race { Race }
import ./seeded { FieldSize, Lesson }

pub type Length = Int where 1 <= it <= 40

fn share_lessons(edit rng: Rng, length: Length) -> List<Lesson> {
  claim result.size == length
  claim every lesson: Lesson {
    length / 4 <= result.count(other => other == lesson) <= length.ceil_div(4)
  }

  // The first shuffle chooses which lessons get one more, so a short set's can't be foretold.
  var turns = copy Lesson.all[..]
  rng.shuffle(edit turns)
  var lessons = List.filled_by(length, index => turns[index % 4])
  prove every lesson: Lesson {
    length / 4 <= lessons.count(other => other == lesson) <= length.ceil_div(4)
  } by {
    if turns.find(lesson) is some(turn) { count_of_turns(lessons, lesson, turn) }
  }

  rng.shuffle(edit lessons)
  lessons
}

// A lesson that comes every fourth time has a quarter of the exercises.
proof fn count_of_turns(lessons: [Lesson], lesson: Lesson, turn: Int) {
  require 0 <= turn < 4 and every i in 0..lessons.size { (lessons[i] == lesson) == (i % 4 == turn) }
  claim lessons.count(other => other == lesson) == (lessons.size + 3 - turn) / 4

  if lessons.size > 0 { count_of_turns(lessons[..lessons.size - 1], lesson, turn) }
}

// Each race's seed is drawn, since counting up from the set's would repeat its neighbor's races.
// The title is replaced because a seeded race's own names its seed.
pub fn races(seed: Int, length: Length, size: FieldSize) -> List<Race> uses nothing {
  claim result.size == length
  claim every i in 0..length { result[i].title == "Exercise " + signed_decimal(i + 1) }

  var rng = random.new(seed), heats = List<Race>()
  for index, lesson in share_lessons(edit rng, length) {
    heat = seeded.invent(Int.wrap(rng.next()), size, lesson)
    heats.push(Race { ..heat, title: "Exercise {index + 1}" })
  }

  heats
}
