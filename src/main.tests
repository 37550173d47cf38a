// These tests run the real main on a simulated machine. Those of draw, set and mark are beside
// their code in commands/, and use the helpers here.
import server/scenarios { CommandResult, read_file, run_command, write_file }
import ./commands/race_files { duel }

fn with_tool(scene: fn()) {
  scenarios.run(main, autostart: false, files: [("duel.json", duel)], scene)
}

fn refusal(message: Str) -> CommandResult {
  CommandResult { exit_code: 2, stderr: "photofinish: {message}\n" }
}

fn close_ups_in(path: Str) -> Int? { read_file(path)?.count("class='close-up'") }

// close and invent.

test "invent prints every field of a seed's race" with scenarios {
  with_tool(() => {
    expect run_command("invent 7 --boats 3 --lesson tie")
      == CommandResult { stdout: race_files.invented_tie }
  })
}

test "a seed's race can be printed, and drawing that file gives the same pictures" with scenarios {
  with_tool(() => {
    write_file("seven.json", run_command("invent 7 --boats 3 --lesson tie").stdout)
    from_seed = run_command("close 7 --boats 3 --lesson tie -o a")
    expect from_seed.exit_code == 0 and from_seed.stdout.contains("=1st")
    expect run_command("draw seven.json -o b") == from_seed
    for name in ["practice.svg", "answer.svg"] {
      expect read_file("a/{name}") is not none and read_file("a/{name}") == read_file("b/{name}")
    }
  })
}

test "a close race that's refused saves nothing" with scenarios {
  options = each("--boats 2", "--boats 10", "--lesson luck")
  with_tool(() => {
    result = run_command("close 7 {options} -o heat")
    expect result.exit_code == 2 and result.stdout == ""
    expect read_file("heat/practice.svg") is none
  })
}

test "a close race that can't be saved is reported, and isn't printed" with scenarios {
  with_tool(() => {
    write_file("heat", "a file, and not a folder\n")
    result = run_command("close 7 --out heat/one")
    expect result.exit_code == 3 and result.stdout == "" and result.stderr.contains("heat")
  })
}

// --zoom, in every command.

test "any other zoom is refused by name, and nothing is saved" with scenarios {
  command = each("draw duel.json", "close 7", "set 7 --races 1 --boats 3")
  zoom = each("1", "9", "0", "-2", "2.5", "big")
  with_tool(() => {
    result = run_command("{command} --zoom {zoom} -o out")
    expect result.exit_code == 2 and result.stdout == "" and result.stderr.contains("--zoom")
    expect read_file("out/practice.svg") is none and read_file("out/key/1.json") is none
  })
}

test "only the commands that draw take a zoom, and their help shows it" with scenarios {
  with_tool(() => {
    for command in ["draw", "close", "set"] {
      expect run_command("{command} --help").stdout.contains("--zoom N")
    }

    for command in ["invent 7", "mark key ann.txt"] {
      result = run_command("{command} --zoom 4")
      expect result.exit_code == 2 and result.stdout == "" and result.stderr.contains("--zoom")
    }
  })
}
