import cli
import io
import ./race

// Makes finish-line pictures of kayak races, for trainee judges to practice on.
data Options { file: cli.File }

Options is cli.Cli { file as "RACE" }

fn main() -> u8 {
  options = cli.read<Options>("photofinish") catch e { return cli.report(e) }
  heat = race.parse(io.read(options.file.path())) catch e {
    return io.report(2, "photofinish: {e}")
  }

  Console.print(heat.title)
  0
}
