part commands/draw, commands/set, commands/mark

import cli
import io
import system
import ./answer_page
import ./calls
import ./course
import ./film
import ./marking
import ./practice_page { Zoom }
import ./race { Lane, Race }
import ./scene { Scene }
import ./scores { Sheet }
import ./seeded
import ./page { Page }
import ./sight
import ./strip
import ./verdict { Verdict }
import ./wording

// Makes finish-line pictures of kayak races, for trainee judges to practice on.
type Command =
  | draw(race: cli.File, Output)       // draw the race in a JSON file
  | close(seed: Int, Wish, Output)     // draw a close race that's made from a seed
  | invent(seed: Int, Wish)            // print that race as JSON, to edit and draw
  | set(seed: Int, SetOptions)         // save a set of exercises, as a handout and a key
  | mark(key: cli.File, sheet: Files)  // mark sheets of calls against a folder of races

type Files = List<cli.File> where it.size > 0

data Wish {
  boats: seeded.FieldSize = 6,  // how many boats race
  lesson: seeded.Lesson?,       // what makes it hard to judge, which the seed chooses otherwise
}

data Output {
  out: cli.File,  // the folder to save the pictures in
  quiet: Bool,    // don't print the answer
  zoom: Zoom?,    // add a close-up of each bow to the practice page, N times the size
}

data SetOptions {
  races: course.Length = 8,  // how many exercises there are
  boats: seeded.FieldSize = 6,  // how many boats race in each
  out: cli.File,  // a new or empty folder to save them in
  zoom: Zoom?,  // add a close-up of each bow to the handout's pages, N times the size
}

Command is cli.Cli
Wish is cli.Cli { lesson as "--lesson" }
Output is cli.Cli { out as "-o --out FOLDER", quiet as "-q --quiet" }
SetOptions is cli.Cli { out as "-o --out FOLDER" }

type Failure = refused(Text) | not_saved(Text)

fn Failure.message(self) -> Str {
  match self {
    :refused(message) | :not_saved(message) => message
  }
}

fn judge(heat: Race) -> Verdict {
  verdict.judge(heat) catch e {
    fail Failure.refused(match e {
      film.Unframed(reason) => reason.message()
      sight.TooSmall(bow) => bow.message()
    })
  }
}

// Returns the practice picture and the answer.
fn pages(heat: Race, answer: Verdict, zoom: Zoom?) -> (Text, Text) {
  world = Scene(heat)
  page = Page(heat.title, world, strip.develop(world, answer.film))
  (practice_page.svg(page, world, zoom), answer_page.svg(page, heat, answer))
}

pub proof fn a_zoom_leaves_the_answer_alone(heat: Race, answer: Verdict, zoom: Zoom) {
  claim if pages(heat, answer, zoom) returns zoomed {
    if pages(heat, answer, none) returns plain { zoomed.1 == plain.1 }
  }
}

fn print(text: Str) {
  io.write_stdout(text) catch e { fail Failure.not_saved("{e}") }
}

fn run(command: Command) {
  // -q, --out and --zoom get through to the drawing.
  claim before draw(_, used) {
    match command {
      :draw(_, output) | :close(_, _, output) => identical(used, output)
      :invent(_, _) | :set(_, _) | :mark(_, _) => false
    }
  }

  match command {
    :draw(file, output) => draw(read_race(file.path()), output)
    :close(seed, wish, output) => draw(seeded.invent(seed, wish.boats, wish.lesson), output)
    :invent(seed, wish) => print(seeded.invent(seed, wish.boats, wish.lesson).to_file())
    :set(seed, options) => set(seed, options)
    :mark(folder, files) => mark(folder, files)
  }
}

fn report(exit_code: u8, message: Str) -> u8 {
  io.report(exit_code, "photofinish: {system.unquoted_line(message)}")
}

fn main() -> u8 {
  command = cli.read<Command>("photofinish") catch e { return cli.report(e) }
  run(command) catch failure {
    return match failure {
      :refused(message) => report(2, message)
      :not_saved(message) => report(3, message)
    }
  }

  0
}
