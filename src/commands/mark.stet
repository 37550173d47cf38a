// The command that marks trainees' sheets against a key.
part of main

// Returns the answers to 1.json, 2.json and so on, until one is missing.
fn read_key(folder: cli.File) -> List<Verdict> {
  var key = List<Verdict>()
  loop {
    name = "{key.size + 1}.json"
    file: Path = "{folder.path()}/{name}"

    // A broken link exists, so it's refused and doesn't cut the key short.
    is_there = io.exists(file) catch e { fail Failure.refused("{e}") }
    if not is_there and not key.is_empty() { return key }

    source = io.read(file) catch e { fail Failure.refused("{e}") }
    path = "{folder.text().trim_suffix("/")}/{name}"
    heat = race.parse(source) catch e { fail Failure.refused("{path}: {e}") }
    key.push(judge(heat) catch e { fail Failure.refused("{path}: {e.message()}") })
  }
}

fn read_sheet(file: cli.File, lanes: [List<Lane>]) -> Sheet {
  source = io.read(file.path()) catch e { fail Failure.refused("{e}") }
  exercises = calls.read_sheet(source, lanes) catch line {
    fail Failure.refused("{file.text()}:{line.number}: {line.problem.message()}")
  }

  Sheet { name: file.text(), exercises }
}

fn mark(folder: cli.File, files: [cli.File]) {
  // It writes nothing, and prints no marks if anything is refused.
  claim never uses files except [files.read]
  claim never uses Stdout except [print]
  claim if fails :refused(_) { print never called }

  key = read_key(folder)
  lanes = key.map(marking.lanes)
  print(scores.report(key, files.map(file => read_sheet(file, lanes))))
}
