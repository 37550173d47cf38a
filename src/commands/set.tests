import system { FakeDisk }
import server/scenarios { CommandResult, read_file, run_command, write_file }
import ./race_files { brief_duel }

test "a set has a handout and a key, and drawing the key's race gives the same pages"
    with scenarios {
  with_tool(() => {
    expect run_command("set 7 --races 1 --boats 3 -o course") == CommandResult {}
    expect read_file("course/handout/calls.txt") == "exercise 1\nlane 1:\nlane 2:\nlane 3:\n"
    expect run_command("draw course/key/1.json -o heat").stdout.starts_with("Exercise 1\n")
    expect read_file("course/handout/1.svg") == read_file("heat/practice.svg")
    expect read_file("course/key/1.svg") == read_file("heat/answer.svg")
  })
}

test "a set's handout gets the close-ups that draw gives, and is marked as before" with scenarios {
  with_tool(() => {
    expect run_command("set 7 --races 1 --boats 3 --zoom 5 -o course") == CommandResult {}
    expect run_command("draw course/key/1.json --zoom 5 -q -o heat") == CommandResult {}
    expect close_ups_in("course/handout/1.svg") == 3
    expect read_file("course/handout/1.svg") == read_file("heat/practice.svg")
    expect read_file("course/key/1.svg") == read_file("heat/answer.svg")

    write_file("ann.txt", "exercise 1\nlane 1: 3\nlane 2: 1\nlane 3: 2\n")
    marks = """
      ann.txt: 1 of 3
        exercise 1, lane 2: 1 should be 2nd (paddle)
        exercise 1, lane 3: 2 should be 1st (order)
      Mistakes: 0 blank, 0 guess, 0 doubt, 1 paddle, 0 tie, 1 order

      """
    expect run_command("mark course/key ann.txt") == CommandResult { stdout: marks }
  })
}

test "a set isn't replaced by another, and its blank sheet scores nothing" with scenarios {
  with_tool(() => {
    expect run_command("set 7 --races 4 --boats 3 -o course") == CommandResult {}
    expect run_command("set 8 --races 2 -o course") == refusal(`"course": the folder isn't empty`)
    expect run_command("mark course/key course/handout/calls.txt") == CommandResult {
      stdout: "course/handout/calls.txt: 0 of 12\nMistakes: 12 blank, 0 guess, 0 doubt, 0 paddle, 0 tie, 0 order\n",
    }
  })
}

test "a set that's refused saves nothing" with scenarios {
  options = each("--races 0", "--races 41", "--boats 2", "--boats 10", "--lesson tie")
  with_tool(() => {
    result = run_command("set 7 {options} -o course")
    expect result.exit_code == 2 and result.stdout == ""
    expect read_file("course/key/1.json") is none
  })
}

test "a folder that isn't empty is refused, untouched" with scenarios {
  name = each("notes.txt", ".hidden", "key/1.json")
  with_tool(() => {
    write_file("course/{name}", "mine")
    expect run_command("set 7 -o course") == refusal(`"course": the folder isn't empty`)
    expect read_file("course/{name}") == "mine" and read_file("course/handout/1.svg") is none
  })
}

test "a set that can't be saved is reported" with scenarios {
  with_tool(() => {
    result = run_command("set 7 -o duel.json/course")
    expect result.exit_code == 3 and result.stderr.contains("duel.json")
  })
}

// A seeded race takes too long to draw at every step of a save.
fn brief_race(title: race.Label) -> Race { Race { ..race.parse(brief_duel), title } }

test "a power cut never leaves a blank sheet in a set that isn't whole"
    with Fs, Disk, FileInfo, FileControl = FakeDisk.new() {
  Disk.power_loss_after = each(0..50)
  save_set("course", [brief_race("A")], none) catch _ {}
  Disk.restart(each(0..3))
  if io.exists("course/handout/calls.txt") {
    expect io.exists("course/key/1.json") and io.exists("course/key/1.svg")
    expect io.exists("course/handout/1.svg")
  }
}

fn save_brief_set() -> u8 {
  [title] = Env.args() else panic("the test gives a title")
  save_set("course", [brief_race(title.text())], none) catch _ { return 2 }
  0
}

test "two sets into one folder never mix" with scenarios {
  scenarios.run(save_brief_set, autostart: false, () => scenarios.check_concurrent("A", "B"))
}
