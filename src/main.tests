// These tests run the real main on a simulated machine.
import io
import system { FakeDisk }
import server/scenarios { CommandResult, read_file, run_command, write_file }

const duel = `
  {"title":"Duel","camera":{"rows":100,"column_ms":2,"seconds":3},"boats":[
  {"lane":1,"name":"Ada","start":5,"speeds":[{"at":0,"speed":5}]},
  {"lane":2,"name":"Bo","start":4.99,"speeds":[{"at":0,"speed":5}]}]}
  `

fn with_tool(scene: fn()) {
  scenarios.run(main, autostart: false, files: [("duel.json", duel)], scene)
}

test "a race is drawn" with scenarios {
  with_tool(() => {
    expect run_command("draw duel.json -o heat") == CommandResult {
      stdout: "Duel\n1st    lane 2    0.998 s  Bo\n2nd    lane 1    1.000 s  Ada\n",
    }

    expect run_command("draw duel.json -o heat --quiet") == CommandResult {}
    expect read_file("heat/practice.svg") is some(page) and page.contains("Practice:</tspan> Duel")
    expect read_file("heat/answer.svg") is some(page) and page.contains("Answer:</tspan> Duel")
  })
}

test "a bad race file is refused, with the place of the mistake" with scenarios {
  with_tool(() => {
    write_file("bad.json", duel.replace(`"lane":2`, `"lane":0`))
    expect run_command("draw bad.json -o heat")
      == CommandResult { exit_code: 2, stderr: "photofinish: \"boats[1].lane\": must be 1 to 20\n" }
    expect run_command("draw x -o heat")
      == CommandResult { exit_code: 2, stderr: "photofinish: \"x\": no such file or folder\n" }
  })
}

test "a command that's refused saves nothing" with scenarios {
  options = each("--boats 2", "--boats 10", "--lesson luck")
  with_tool(() => {
    result = run_command("close 7 {options} -o heat")
    expect result.exit_code == 2 and result.stdout == ""
    expect read_file("heat/practice.svg") is none
  })
}

test "a folder that can't be made is reported" with scenarios {
  with_tool(() => {
    result = run_command("draw duel.json -o duel.json/heat")
    expect result.exit_code == 3 and result.stderr.contains("duel.json")
  })
}

test "a race that can't be pictured is refused, and nothing is saved" with scenarios {
  (from, to, message) = each(
    (`"seconds":3`, `"seconds":0.5`, "no bow reaches the line while the camera runs"),
    (
      `"column_ms":2,"seconds":3},"boats":[`,
      `"column_ms":0.1},"boats":[{"lane":3,"start":15,"speeds":[{"at":0,"speed":5}]},`,
      "the picture would be 30571 columns wide, and the most is 30000: raise the camera's column_ms, or lower its seconds",
    ),
    (
      `"lane":2`,
      `"lane":20`,
      "the bow in lane 20 is smaller than a pixel: give the camera more rows, or more distance",
    ),
  )
  with_tool(() => {
    write_file("bad.json", duel.replace(from, to).replace(`"rows"`, `"distance":2,"rows"`))
    expect run_command("draw bad.json -o heat")
      == CommandResult { exit_code: 2, stderr: "photofinish: {message}\n" }
    expect read_file("heat/practice.svg") is none
  })
}

test "a power cut never leaves one race's answer beside another's picture"
    with Fs, Disk, FileInfo, FileControl = FakeDisk.new() {
  save("heat", "old", "old")
  Disk.power_loss_after = each(0..20)
  save("heat", "new", "new") catch io.Error(_) {}
  Disk.restart(each(0..10))
  if io.exists("heat/answer.svg") {
    expect io.read("heat/answer.svg") == io.read("heat/practice.svg")
  }
}

test "two runs into one folder never leave one's answer beside the other's picture" with scenarios {
  with_tool(() => {
    brief = duel.replace(`"column_ms":2`, `"column_ms":20`)
    write_file("a.json", brief)
    write_file("b.json", brief.replace("4.99", "5.2"))
    scenarios.check_concurrent("draw a.json -o heat", "draw b.json -o heat")
  })
}

test "a seed's race can be printed, and drawing that file gives the same pictures" with scenarios {
  with_tool(() => {
    write_file("seven.json", run_command("invent 7 --boats 3 --lesson tie").stdout)
    from_seed = run_command("close 7 --boats 3 --lesson tie -o a")
    expect from_seed.exit_code == 0 and from_seed.stdout.contains("=1st")
    expect run_command("draw seven.json -o b") == from_seed
    for name in ["practice.svg", "answer.svg"] {
      expect read_file("a/{name}") is not none and read_file("a/{name}") == read_file("b/{name}")
    }
  })
}

test "a set has a handout and a key, and drawing the key's race gives the same pages"
    with scenarios {
  with_tool(() => {
    expect run_command("set 7 --races 1 --boats 3 -o course") == CommandResult {}
    expect read_file("course/handout/calls.txt") == "exercise 1\nlane 1:\nlane 2:\nlane 3:\n"
    expect run_command("draw course/key/1.json -o heat").stdout.starts_with("Exercise 1\n")
    expect read_file("course/handout/1.svg") == read_file("heat/practice.svg")
    expect read_file("course/key/1.svg") == read_file("heat/answer.svg")
  })
}

test "a set that's refused saves nothing" with scenarios {
  options = each("--races 0", "--races 41", "--boats 2", "--boats 10", "--lesson tie")
  with_tool(() => {
    result = run_command("set 7 {options} -o course")
    expect result.exit_code == 2 and result.stdout == ""
    expect read_file("course/key/1.json") is none
  })
}

test "a folder that isn't empty is refused, untouched" with scenarios {
  name = each("notes.txt", ".hidden", "key/1.json")
  with_tool(() => {
    write_file("course/{name}", "mine")
    expect run_command("set 7 -o course")
      == CommandResult { exit_code: 2, stderr: "photofinish: \"course\": the folder isn't empty\n" }
    expect read_file("course/{name}") == "mine" and read_file("course/handout/1.svg") is none
  })
}

test "a set that can't be saved is reported" with scenarios {
  with_tool(() => {
    result = run_command("set 7 -o duel.json/course")
    expect result.exit_code == 3 and result.stderr.contains("duel.json")
  })
}

// A seeded race takes too long to draw at every step of a save.
fn brief_duel(title: race.Label) -> Race {
  Race { ..race.parse(duel.replace(`"column_ms":2`, `"column_ms":20`)), title }
}

test "a power cut never leaves a blank sheet in a set that isn't whole"
    with Fs, Disk, FileInfo, FileControl = FakeDisk.new() {
  Disk.power_loss_after = each(0..50)
  save_set("course", [brief_duel("A")]) catch _ {}
  Disk.restart(each(0..3))
  if io.exists("course/handout/calls.txt") {
    expect io.exists("course/key/1.json") and io.exists("course/key/1.svg")
    expect io.exists("course/handout/1.svg")
  }
}

fn save_brief_set() -> u8 {
  [title] = Env.args() else panic("the test gives a title")
  save_set("course", [brief_duel(title.text())]) catch _ { return 2 }
  0
}

test "two sets into one folder never mix" with scenarios {
  scenarios.run(save_brief_set, autostart: false, () => scenarios.check_concurrent("A", "B"))
}
