// A set of exercises for a class, made from one seed.
import random { Rng }
import ./race { Race }
import ./seeded { FieldSize, Lesson }

pub type Length = Int where 1 <= it <= 40

fn share_lessons(edit rng: Rng, length: Length) -> List<Lesson> {
  // The first shuffle chooses which lessons get one more, so a short set's can't be foretold.
  var turns = copy Lesson.all[..]
  rng.shuffle(edit turns)
  var lessons = List.filled_by(length, index => turns[index % 4])
  rng.shuffle(edit lessons)
  lessons
}

// Each race's seed is drawn, since counting up from the set's would repeat its neighbor's races.
// The title is replaced because a seeded race's own names its seed.
pub fn races(seed: Int, length: Length, size: FieldSize) -> List<Race> uses nothing {
  var rng = random.new(seed), heats = List<Race>()
  for index, lesson in share_lessons(edit rng, length) {
    heat = seeded.invent(Int.wrap(rng.next()), size, lesson)
    heats.push(Race { ..heat, title: "Exercise {index + 1}" })
  }

  heats
}
