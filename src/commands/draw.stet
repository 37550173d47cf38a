// The command that draws one race, and saves its two pages. `close` does the same with a seed's
// race.
part of main

fn read_race(path: Path) -> Race {
  race.parse(io.read(path)) catch e { fail Failure.refused("{e}") }
}

fn draw(heat: Race, output: Output) {
  // What's printed is this race's own answer, and -q keeps it from a trainee who's watching.
  claim before print(text) {
    any verdict.judge(judged) returned found {
      identical(judged, heat) and text == wording.report(heat, found)
    }
  }

  claim if output.quiet { print never called }
  claim if succeeds and not output.quiet { print returned _ }
  claim never uses Stdout except [print]

  // Both pictures are saved, and neither in place of the other.
  claim if succeeds { save returned _ }
  claim before save(_, practice, marked_answer) {
    practice_page.svg returned practice and answer_page.svg returned marked_answer
  }

  answer = judge(heat)
  (practice, marked) = pages(heat, answer, output.zoom)
  save(output.out.path(), practice, marked) catch e { fail Failure.not_saved("{e}") }
  if not output.quiet { print(wording.report(heat, answer)) }
}

fn practice_file(folder: Path) -> Path { "{folder}/practice.svg" }

fn answer_file(folder: Path) -> Path { "{folder}/answer.svg" }

// The old answer goes first, so that a run that's cut short can't leave it beside a new picture.
fn save(folder: Path, practice: Str, answer: Str) {
  // The file that a trainee is given never gets the answer, and no other file is saved.
  claim before io.save(path, contents, _) {
    (path == practice_file(folder) and contents == practice)
      or (path == answer_file(folder) and contents == answer)
  }

  claim if succeeds {
    (any io.save(path, _, _) returned _ { path == practice_file(folder) })
      and any io.save(path, _, _) returned _ { path == answer_file(folder) }
  }

  io.make_folders(folder)

  // Two runs into one folder take turns, so that their files don't mix.
  _lock = io.lock("{folder}/")
  io.remove(answer_file(folder))
  io.save(practice_file(folder), practice)
  io.save(answer_file(folder), answer)
}
