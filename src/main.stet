import cli
import io
import system
import ./answer_sheet
import ./film
import ./race { Race }
import ./scene { Scene }
import ./seeded
import ./sheet { Sheet }
import ./sight
import ./strip
import ./verdict
import ./wording

// Makes finish-line pictures of kayak races, for trainee judges to practice on.
type Command =
  | draw(race: cli.File, Output)    // draw the race in a JSON file
  | close(seed: Int, Wish, Output)  // draw a close race that's made from a seed
  | invent(seed: Int, Wish)         // print that race as JSON, to edit and draw

data Wish {
  boats: seeded.FieldSize = 6,  // how many boats race
  lesson: seeded.Lesson?,       // what makes it hard to judge, which the seed chooses otherwise
}

data Output {
  out: cli.File,  // the folder to save the pictures in
  quiet: Bool,    // don't print the answer
}

Command is cli.Cli
Wish is cli.Cli { lesson as "--lesson" }
Output is cli.Cli { out as "-o --out FOLDER", quiet as "-q --quiet" }

type Failure = bad_race(Text) | not_saved(Text)

fn read_race(path: Path) -> Race {
  race.parse(io.read(path)) catch e { fail Failure.bad_race("{e}") }
}

fn draw(heat: Race, output: Output) {
  // What's printed is this race's own answer, and -q keeps it from a trainee who's watching.
  claim before print(text) {
    any verdict.judge(judged) returned found {
      identical(judged, heat) and text == wording.report(heat, found)
    }
  }

  claim if output.quiet { print never called }
  claim if succeeds and not output.quiet { print returned _ }
  claim never uses Stdout except [print]

  // Both pictures are saved, and neither in place of the other.
  claim if succeeds { save returned _ }
  claim before save(_, practice, marked_answer) {
    Sheet.practice returned practice and answer_sheet.page returned marked_answer
  }

  answer = verdict.judge(heat) catch e {
    fail Failure.bad_race(match e {
      film.Unframed(reason) => reason.message()
      sight.TooSmall(bow) => bow.message()
    })
  }

  world = Scene(heat)
  page = Sheet(heat.title, world, strip.develop(world, answer.film))
  marked = answer_sheet.page(page, heat, answer)
  save(output.out.path(), page.practice(), marked) catch e { fail Failure.not_saved("{e}") }
  if not output.quiet { print(wording.report(heat, answer)) }
}

fn practice_file(folder: Path) -> Path { "{folder}/practice.svg" }

fn answer_file(folder: Path) -> Path { "{folder}/answer.svg" }

// The old answer goes first, so that a run that's cut short can't leave it beside a new picture.
fn save(folder: Path, practice: Str, answer: Str) {
  // The file that a trainee is given never gets the answer, and no other file is saved.
  claim before io.save(path, contents, _) {
    (path == practice_file(folder) and contents == practice)
      or (path == answer_file(folder) and contents == answer)
  }

  claim if succeeds {
    (any io.save(path, _, _) returned _ { path == practice_file(folder) })
      and any io.save(path, _, _) returned _ { path == answer_file(folder) }
  }

  io.make_folders(folder)

  // Two runs into one folder take turns, so that their files don't mix.
  _lock = io.lock("{folder}/")
  io.remove(answer_file(folder))
  io.save(practice_file(folder), practice)
  io.save(answer_file(folder), answer)
}

fn print(text: Str) {
  io.write_stdout(text) catch e { fail Failure.not_saved("{e}") }
}

fn run(command: Command) {
  // -q and --out get through to the drawing.
  claim before draw(_, used) {
    match command {
      :draw(_, output) | :close(_, _, output) => identical(used, output)
      :invent(_, _) => false
    }
  }

  match command {
    :draw(file, output) => draw(read_race(file.path()), output)
    :close(seed, wish, output) => draw(seeded.invent(seed, wish.boats, wish.lesson), output)
    :invent(seed, wish) => print(seeded.invent(seed, wish.boats, wish.lesson).to_file())
  }
}

fn report(exit_code: u8, message: Str) -> u8 {
  io.report(exit_code, "photofinish: {system.unquoted_line(message)}")
}

fn main() -> u8 {
  command = cli.read<Command>("photofinish") catch e { return cli.report(e) }
  run(command) catch failure {
    return match failure {
      :bad_race(message) => report(2, message)
      :not_saved(message) => report(3, message)
    }
  }

  0
}
