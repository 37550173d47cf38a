part commands/mark

import cli
import io
import system
import ./answer_sheet
import ./calls
import ./course
import ./film
import ./marking
import ./practice_sheet { Zoom }
import ./race { Lane, Race }
import ./scene { Scene }
import ./scores { Paper }
import ./seeded
import ./sheet { Sheet }
import ./sight
import ./strip
import ./verdict { Verdict }
import ./wording

// Makes finish-line pictures of kayak races, for trainee judges to practice on.
type Command =
  | draw(race: cli.File, Output)       // draw the race in a JSON file
  | close(seed: Int, Wish, Output)     // draw a close race that's made from a seed
  | invent(seed: Int, Wish)            // print that race as JSON, to edit and draw
  | set(seed: Int, Class)              // save a set of exercises, as a handout and a key
  | mark(key: cli.File, sheet: Files)  // mark sheets of calls against a folder of races

type Files = List<cli.File> where it.size > 0

data Wish {
  boats: seeded.FieldSize = 6,  // how many boats race
  lesson: seeded.Lesson?,       // what makes it hard to judge, which the seed chooses otherwise
}

data Output {
  out: cli.File,  // the folder to save the pictures in
  quiet: Bool,    // don't print the answer
  zoom: Zoom?,    // add a close-up of each bow to the practice page, N times the size
}

data Class {
  races: course.Length = 8,  // how many exercises there are
  boats: seeded.FieldSize = 6,  // how many boats race in each
  out: cli.File,  // a new or empty folder to save them in
  zoom: Zoom?,  // add a close-up of each bow to the handout's pages, N times the size
}

Command is cli.Cli
Wish is cli.Cli { lesson as "--lesson" }
Output is cli.Cli { out as "-o --out FOLDER", quiet as "-q --quiet" }
Class is cli.Cli { out as "-o --out FOLDER" }

type Failure = refused(Text) | not_saved(Text)

fn Failure.message(self) -> Str {
  match self {
    :refused(message) | :not_saved(message) => message
  }
}

fn read_race(path: Path) -> Race {
  race.parse(io.read(path)) catch e { fail Failure.refused("{e}") }
}

fn judge(heat: Race) -> Verdict {
  verdict.judge(heat) catch e {
    fail Failure.refused(match e {
      film.Unframed(reason) => reason.message()
      sight.TooSmall(bow) => bow.message()
    })
  }
}

// Returns the practice picture and the answer.
fn pages(heat: Race, answer: Verdict, zoom: Zoom?) -> (Text, Text) {
  world = Scene(heat)
  page = Sheet(heat.title, world, strip.develop(world, answer.film))
  (practice_sheet.page(page, world, zoom), answer_sheet.page(page, heat, answer))
}

pub proof fn a_zoom_leaves_the_answer_alone(heat: Race, answer: Verdict, zoom: Zoom) {
  claim if pages(heat, answer, zoom) returns zoomed {
    if pages(heat, answer, none) returns plain { zoomed.1 == plain.1 }
  }
}

fn draw(heat: Race, output: Output) {
  // What's printed is this race's own answer, and -q keeps it from a trainee who's watching.
  claim before print(text) {
    any verdict.judge(judged) returned found {
      identical(judged, heat) and text == wording.report(heat, found)
    }
  }

  claim if output.quiet { print never called }
  claim if succeeds and not output.quiet { print returned _ }
  claim never uses Stdout except [print]

  // Both pictures are saved, and neither in place of the other.
  claim if succeeds { save returned _ }
  claim before save(_, practice, marked_answer) {
    practice_sheet.page returned practice and answer_sheet.page returned marked_answer
  }

  answer = judge(heat)
  (practice, marked) = pages(heat, answer, output.zoom)
  save(output.out.path(), practice, marked) catch e { fail Failure.not_saved("{e}") }
  if not output.quiet { print(wording.report(heat, answer)) }
}

fn practice_file(folder: Path) -> Path { "{folder}/practice.svg" }

fn answer_file(folder: Path) -> Path { "{folder}/answer.svg" }

// The old answer goes first, so that a run that's cut short can't leave it beside a new picture.
fn save(folder: Path, practice: Str, answer: Str) {
  // The file that a trainee is given never gets the answer, and no other file is saved.
  claim before io.save(path, contents, _) {
    (path == practice_file(folder) and contents == practice)
      or (path == answer_file(folder) and contents == answer)
  }

  claim if succeeds {
    (any io.save(path, _, _) returned _ { path == practice_file(folder) })
      and any io.save(path, _, _) returned _ { path == answer_file(folder) }
  }

  io.make_folders(folder)

  // Two runs into one folder take turns, so that their files don't mix.
  _lock = io.lock("{folder}/")
  io.remove(answer_file(folder))
  io.save(practice_file(folder), practice)
  io.save(answer_file(folder), answer)
}

fn save_set(folder: Path, heats: [Race], zoom: Zoom?) {
  // Nothing is saved until the folder has been found empty.
  claim before io.save(_, _, _) {
    any io.list_names(listed) returned names { listed == folder and names.is_empty() }
  }

  io.make_folders(folder)

  // Without the lock, two runs could both find the folder empty.
  _lock = io.lock("{folder}/")
  if not io.list_names(folder).is_empty() { fail io.error(folder, :not_empty) }

  io.make_folders("{folder}/key")
  io.make_folders("{folder}/handout")
  for index, heat in heats { save_exercise(folder, index + 1, heat, zoom) }

  // This goes last, so that a set that has it is whole.
  io.save("{folder}/handout/calls.txt", calls.blank_sheet(heats))
}

fn key_file(folder: Path, name: Str) -> Path { "{folder}/key/{name}" }

fn save_exercise(folder: Path, number: Int, heat: Race, zoom: Zoom?) {
  // The answer and the race only go in the key, and the handout only gets the practice picture.
  claim before io.save(path, contents, _) {
    path == key_file(folder, "{number}.json")
      or path == key_file(folder, "{number}.svg")
      or practice_sheet.page returned contents
  }

  answer = verdict.judge(heat) catch _ { panic("a seeded race has been judged already") }
  (practice, marked) = pages(heat, answer, zoom)
  io.save(key_file(folder, "{number}.json"), heat.to_file())
  io.save(key_file(folder, "{number}.svg"), marked)
  io.save("{folder}/handout/{number}.svg", practice)
}

fn set(seed: Int, class: Class) {
  save_set(class.out.path(), course.races(seed, class.races, class.boats), class.zoom) catch e {
    fail if e.reason is :not_empty { Failure.refused("{e}") } else { Failure.not_saved("{e}") }
  }
}

fn print(text: Str) {
  io.write_stdout(text) catch e { fail Failure.not_saved("{e}") }
}

fn run(command: Command) {
  // -q, --out and --zoom get through to the drawing.
  claim before draw(_, used) {
    match command {
      :draw(_, output) | :close(_, _, output) => identical(used, output)
      :invent(_, _) | :set(_, _) | :mark(_, _) => false
    }
  }

  match command {
    :draw(file, output) => draw(read_race(file.path()), output)
    :close(seed, wish, output) => draw(seeded.invent(seed, wish.boats, wish.lesson), output)
    :invent(seed, wish) => print(seeded.invent(seed, wish.boats, wish.lesson).to_file())
    :set(seed, class) => set(seed, class)
    :mark(folder, files) => mark(folder, files)
  }
}

fn report(exit_code: u8, message: Str) -> u8 {
  io.report(exit_code, "photofinish: {system.unquoted_line(message)}")
}

fn main() -> u8 {
  command = cli.read<Command>("photofinish") catch e { return cli.report(e) }
  run(command) catch failure {
    return match failure {
      :refused(message) => report(2, message)
      :not_saved(message) => report(3, message)
    }
  }

  0
}
