// The command that saves a set of exercises, as a handout and a key.
part of main

fn save_set(folder: Path, heats: [Race], zoom: Zoom?) {
  // Nothing is saved until the folder has been found empty.
  claim before io.save(_, _, _) {
    any io.list_names(listed) returned names { listed == folder and names.is_empty() }
  }

  io.make_folders(folder)

  // Without the lock, two runs could both find the folder empty.
  _lock = io.lock("{folder}/")
  if not io.list_names(folder).is_empty() { fail io.error(folder, :not_empty) }

  io.make_folders("{folder}/key")
  io.make_folders("{folder}/handout")
  for index, heat in heats { save_exercise(folder, index + 1, heat, zoom) }

  // This goes last, so that a set that has it is whole.
  io.save("{folder}/handout/calls.txt", calls.blank_sheet(heats))
}

fn key_file(folder: Path, name: Str) -> Path { "{folder}/key/{name}" }

fn save_exercise(folder: Path, number: Int, heat: Race, zoom: Zoom?) {
  // The answer and the race only go in the key, and the handout only gets the practice picture.
  claim before io.save(path, contents, _) {
    path == key_file(folder, "{number}.json")
      or path == key_file(folder, "{number}.svg")
      or practice_page.svg returned contents
  }

  answer = verdict.judge(heat) catch _ { panic("a seeded race has been judged already") }
  (practice, marked) = pages(heat, answer, zoom)
  io.save(key_file(folder, "{number}.json"), heat.to_file())
  io.save(key_file(folder, "{number}.svg"), marked)
  io.save("{folder}/handout/{number}.svg", practice)
}

fn set(seed: Int, options: SetOptions) {
  heats = course.races(seed, options.races, options.boats)
  save_set(options.out.path(), heats, options.zoom) catch e {
    fail if e.reason is :not_empty { Failure.refused("{e}") } else { Failure.not_saved("{e}") }
  }
}
