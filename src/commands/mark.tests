import server/scenarios { CommandResult, read_file, run_command, write_file }
import ./race_files { duel }

test "sheets are marked in the order given, with the reason for each wrong call" with scenarios {
  with_tool(() => {
    write_file("key/1.json", race_files.tie_for_first)
    write_file(
      "dee.txt",
      "Exercise 1\r\n\r\nLane 5:   4TH \r\nlane 3: =1st\r\nlane 2: =3\r\nlane 1: 1\r\n",
    )
    write_file("bob.txt", "exercise 1\nlane 1: 1\nlane 2: 3?\nlane 3: 2\nlane 5:\n")
    write_file("cy.txt", "exercise 1\nlane 1: 1\nlane 2: 2\nlane 3: 1\nlane 5: 3\n")
    write_file("ann.txt", "exercise 1\nlane 1: =1\nlane 2: =1\nlane 3: =1\n")
    marks = """
      dee.txt: 4 of 4
      bob.txt: 1 of 4
        exercise 1, lane 2: 3? should be 3rd (doubt)
        exercise 1, lane 3: 2 should be =1st (tie)
      cy.txt: 2 of 4
        exercise 1, lane 2: 2 should be 3rd (order)
        exercise 1, lane 5: 3 should be 4th (order)
      ann.txt: 2 of 4
        exercise 1, lane 2: =1 should be 3rd (tie)
      Mistakes: 2 blank, 0 guess, 1 doubt, 0 paddle, 2 tie, 2 order

      """
    expect run_command("mark key dee.txt bob.txt cy.txt ann.txt") == CommandResult { stdout: marks }
  })
}

test "a paddle's lead is named, and a lone hidden bow's true place scores" with scenarios {
  with_tool(() => {
    write_file("key/1.json", race_files.club_final)
    write_file(
      "ann.txt",
      "exercise 1\nlane 1: =2nd\nlane 2: 5th\nlane 3: =2nd\nlane 4: 4th\nlane 5: 1st\n",
    )
    write_file("bob.txt", "exercise 1\nlane 1: 1\nlane 2: 4\nlane 3: 1\nlane 4: 3\nlane 5: 5\n")
    marks = """
      ann.txt: 1 of 5
        exercise 1, lane 1: =2nd should be =1st (order)
        exercise 1, lane 3: =2nd should be =1st (order)
        exercise 1, lane 4: 4th should be 3rd (order)
        exercise 1, lane 5: 1st should be 4th (paddle)
      bob.txt: 3 of 5
        exercise 1, lane 2: 4 should be 5th? (guess)
        exercise 1, lane 5: 5 should be 4th (order)
      Mistakes: 0 blank, 1 guess, 0 doubt, 1 paddle, 0 tie, 4 order

      """
    expect run_command("mark key ann.txt bob.txt") == CommandResult { stdout: marks }
  })
}

test "a paddle that doesn't show before its bow gets no remark, and no blame" with scenarios {
  with_tool(() => {
    write_file("key/1.json", race_files.unseen_paddle)
    expect run_command("draw key/1.json --out heat") == CommandResult {
      stdout: "Playboat dash\n1st    lane 6    2.176 s  Cleo\n2nd    lane 2    2.178 s  Pia\n",
    }

    write_file("ann.txt", "exercise 1\nlane 2: 1st\nlane 6: 2nd\n")
    marks = """
      ann.txt: 0 of 2
        exercise 1, lane 2: 1st should be 2nd (order)
        exercise 1, lane 6: 2nd should be 1st (order)
      Mistakes: 0 blank, 0 guess, 0 doubt, 0 paddle, 0 tie, 2 order

      """
    expect run_command("mark key ann.txt") == CommandResult { stdout: marks }
  })
}

test "a true guess doesn't score where another boat could have arrived" with scenarios {
  with_tool(() => {
    write_file("key/1.json", race_files.hidden_with_a_rival)
    write_file("key/2.json", race_files.hidden_apart)
    write_file(
      "ann.txt",
      "exercise 2\nlane 1: 1\nlane 2: 3\nlane 3: 2\nlane 4: 4\nexercise 1\nlane 4: 2\nlane 3: 3\nlane 2: 1\nlane 1: 4\n",
    )
    write_file(
      "bob.txt",
      "exercise 1\nlane 1: 3rd?\nlane 2: 1\nlane 3: ?\nlane 4: 2\nexercise 2\nlane 1: 1\nlane 2: ?\nlane 3: 2\nlane 4: 4th?\n",
    )
    marks = """
      ann.txt: 6 of 8
        exercise 1, lane 1: 4 should be 4th? (guess)
        exercise 1, lane 3: 3 should be 3rd? (guess)
      bob.txt: 8 of 8
      Mistakes: 0 blank, 2 guess, 0 doubt, 0 paddle, 0 tie, 0 order

      """
    expect run_command("mark key ann.txt bob.txt") == CommandResult { stdout: marks }
  })
}

test "a DNF is marked by what the picture shows" with scenarios {
  with_tool(() => {
    write_file("key/1.json", race_files.stops_short())
    write_file("key/2.json", race_files.stops_over())
    write_file("key/3.json", race_files.cover_goes_by())
    write_file(
      "ann.txt",
      "exercise 1\nlane 1: ?\nlane 2: DNF\nexercise 2\nlane 1: 1\nlane 2: 2\nexercise 3\nlane 1: 1\nlane 2: dnf\n",
    )
    write_file(
      "bob.txt",
      "exercise 1\nlane 1: 1?\nlane 2: 2nd?\nexercise 2\nlane 1: ?\nlane 2: DNF?\nexercise 3\nlane 1: DNF\nlane 2: DNF?\n",
    )
    marks = """
      ann.txt: 3 of 6
        exercise 1, lane 2: DNF should be DNF? (guess)
        exercise 2, lane 1: 1 should be 1st? (guess)
        exercise 2, lane 2: 2 should be 2nd? (guess)
      bob.txt: 4 of 6
        exercise 3, lane 1: DNF should be 1st (order)
        exercise 3, lane 2: DNF? should be DNF (doubt)
      Mistakes: 0 blank, 3 guess, 1 doubt, 0 paddle, 0 tie, 1 order

      """
    expect run_command("mark key ann.txt bob.txt") == CommandResult { stdout: marks }
  })
}

test "two races with one practice page give the same calls the same score" with scenarios {
  lane_6 = `{"lane":6,"start":5.6,"speeds":[{"at":0,"speed":5}],"hull":{"height":0.5}}`
  just_behind = race_files.tip_hidden.replace("}}]}", "}},{lane_6}]}")
  level = just_behind.replace(
    `"start":5.001,"speeds":[{"at":0,"speed":5}]`,
    `"start":5,"speeds":[{"at":1,"speed":5},{"at":1.005,"speed":4.8},{"at":1.01,"speed":5}]`,
  )
  with_tool(() => {
    for index, heat in [just_behind, level] {
      write_file("key/{index + 1}.json", heat)
      expect run_command("draw key/{index + 1}.json -q -o {index + 1}") == CommandResult {}
    }

    expect read_file("1/practice.svg") == read_file("2/practice.svg")

    careful = "lane 1: 1st\nlane 2: ?\nlane 3: ?\nlane 6: ?\n"
    bold = "lane 1: 1st\nlane 2: 3rd\nlane 3: 2nd\nlane 6: 4th\n"
    write_file("ann.txt", "exercise 1\n{careful}exercise 2\n{careful}")
    write_file("bob.txt", "exercise 1\n{bold}exercise 2\n{bold}")
    marks = """
      ann.txt: 8 of 8
      bob.txt: 2 of 8
        exercise 1, lane 2: 3rd should be 3rd? (guess)
        exercise 1, lane 3: 2nd should be 2nd? (guess)
        exercise 1, lane 6: 4th should be 4th? (guess)
        exercise 2, lane 2: 3rd should be =2nd? (guess)
        exercise 2, lane 3: 2nd should be =2nd? (guess)
        exercise 2, lane 6: 4th should be 4th? (guess)
      Mistakes: 0 blank, 6 guess, 0 doubt, 0 paddle, 0 tie, 0 order

      """
    expect run_command("mark key ann.txt bob.txt") == CommandResult { stdout: marks }
  })
}

test "a lane that isn't in the race is refused, with no marks printed" with scenarios {
  with_tool(() => {
    write_file("key/1.json", race_files.tie_for_first)
    write_file("bob.txt", "exercise 1\nlane 1: 1\n")
    write_file("ann.txt", "exercise 1\nlane 1: 1\n\nlane 4: 2\n")
    expect run_command("mark key bob.txt ann.txt") == refusal("ann.txt:4: exercise 1 has no lane 4")
  })
}

test "a missing sheet or first race is refused by name" with scenarios {
  with_tool(() => {
    write_file("ann.txt", "")
    write_file("key/2.json", duel)
    expect run_command("mark key ann.txt") == refusal(`"key/1.json": no such file or folder`)
    write_file("key/1.json", duel)
    expect run_command("mark key ann.txt bob.txt") == refusal(`"bob.txt": no such file or folder`)
    expect run_command("mark key").exit_code == 2
  })
}

test "a race that draw would refuse is refused by name, even if no sheet has it" with scenarios {
  (from, to, message) = each(
    (`"lane":2`, `"lane":0`, `"boats[1].lane": must be 1 to 20`),
    (`"seconds":3`, `"seconds":0.5`, "no bow reaches the line while the camera runs"),
  )
  with_tool(() => {
    write_file("ann.txt", "")
    write_file("key/1.json", duel)
    write_file("key/2.json", duel.replace(from, to))
    expect run_command("mark {each("key", "key/")} ann.txt") == refusal("key/2.json: {message}")
  })
}

test "a key ends at a missing race, and not at one that can't be read" with scenarios {
  with_tool(() => {
    write_file("ann.txt", "")
    write_file("key/1.json", duel)
    write_file("key/3.json", "not a race")
    expect run_command("mark key ann.txt").stdout.starts_with("ann.txt: 0 of 2\n")
    write_file("key/2.json/notes.txt", "")
    result = run_command("mark key ann.txt")
    expect result.exit_code == 2 and result.stdout == "" and result.stderr.contains("key/2.json")
  })
}

test "a race after a gap in the key isn't judged, and a waiting paddle is still a reason"
    with scenarios {
  with_tool(() => {
    write_file("key/1.json", race_files.waiting_paddle)
    write_file("key/3.json", race_files.long_race)
    write_file("ann.txt", "exercise 1\nlane 1: 1st\nlane 3: 2\nlane 5: =1st\nlane 7:\n")
    marks = """
      ann.txt: 1 of 4
        exercise 1, lane 1: 1st should be 4th (paddle)
        exercise 1, lane 3: 2 should be =1st (tie)
      Mistakes: 1 blank, 0 guess, 0 doubt, 1 paddle, 1 tie, 0 order

      """
    expect run_command("mark key ann.txt") == CommandResult { stdout: marks }
  })
}
