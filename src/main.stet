import cli
import io
import system
import ./film
import ./race { Race }
import ./scene { Scene }
import ./sheet { Sheet }
import ./standings
import ./strip

// Makes finish-line pictures of kayak races, for trainee judges to practice on.
type Command =
  | draw(race: cli.File, Output)  // draw the race in a JSON file

data Output {
  out: cli.File,  // the folder to save the pictures in
}

Command is cli.Cli
Output is cli.Cli { out as "-o --out FOLDER" }

type Failure = bad_race(Text) | not_saved(Text)

fn read_race(path: Path) -> Race {
  race.parse(io.read(path)) catch e { fail Failure.bad_race("{e}") }
}

fn draw(heat: Race, folder: Path) {
  world = Scene(heat)
  arrivals = standings.of_race(heat).filter_map(standing => standing?.column)
  frame = film.frame(world, arrivals) catch e { fail Failure.bad_race(e.message()) }
  page = Sheet(heat.title, world, strip.develop(world, frame))
  {
    io.make_folders(folder)
    io.save("{folder}/practice.svg", page.practice())
  } catch e {
    fail Failure.not_saved("{e}")
  }
}

fn run(command: Command) {
  match command {
    :draw(file, output) => draw(read_race(file.path()), output.out.path())
  }
}

fn report(exit_code: u8, message: Str) -> u8 {
  io.report(exit_code, "photofinish: {system.unquoted_line(message)}")
}

fn main() -> u8 {
  command = cli.read<Command>("photofinish") catch e { return cli.report(e) }
  run(command) catch failure {
    return match failure {
      :bad_race(message) => report(2, message)
      :not_saved(message) => report(3, message)
    }
  }

  0
}
