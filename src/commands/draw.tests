import system { FakeDisk }
import server/scenarios { CommandResult, read_file, run_command, write_file }
import ./race_files { brief_duel, duel }

test "a race is drawn" with scenarios {
  with_tool(() => {
    expect run_command("draw duel.json -o heat") == CommandResult {
      stdout: "Duel\n1st    lane 2    0.998 s  Bo\n2nd    lane 1    1.000 s  Ada\n",
    }

    expect run_command("draw duel.json -o heat --quiet") == CommandResult {}
    expect read_file("heat/practice.svg") is some(svg) and svg.contains("Practice:</tspan> Duel")
    expect read_file("heat/answer.svg") is some(svg) and svg.contains("Answer:</tspan> Duel")
  })
}

test "the README's example prints what it shows" with scenarios {
  with_tool(() => {
    write_file("club-final.json", race_files.club_final)
    order = """
      Club final
      =1st   lane 1    2.000 s  Ada
             Tied with lane 3, in the same column.
      =1st   lane 3    2.000 s  Cleo and Dev
             Tied with lane 1, in the same column.
      3rd    lane 4    2.007 s  Eli, who stops paddling
      4th    lane 5    2.046 s  Fen, in a playboat
             Its paddle reached the line at 1.901 s, which doesn't count.
      5th?   lane 2    2.511 s  Bo
             The bow is hidden behind lane 1, and could have arrived from 2.483 s to 2.537 s.
             The picture alone cannot settle this place.

      """
    expect run_command("draw club-final.json --out heat") == CommandResult { stdout: order }
  })
}

test "a race of over a minute is refused until the camera's seconds are raised" with scenarios {
  with_tool(() => {
    write_file("race.json", race_files.long_race)
    expect run_command("draw race.json --out heat")
      == refusal("no bow reaches the line while the camera runs")

    camera = `"camera":{"seconds":120,"column_ms":0.5},`
    write_file("race.json", race_files.long_race.replace(`"boats"`, camera + `"boats"`))
    order = """
      K1 500 m
      1st    lane 3  101.9995 s  Bo
      2nd    lane 1  102.0000 s  Ada
      3rd    lane 5  102.0005 s  Cleo

      """
    expect run_command("draw race.json --out heat") == CommandResult { stdout: order }
  })
}

test "a bow is timed by the first crossing that a column catches" with scenarios {
  with_tool(() => {
    write_file("race.json", race_files.backing_out)
    order = """
      Photo finish
      1st    lane 1    0.980 s
      2nd    lane 5    1.500 s
      3rd    lane 3    3.520 s

      """
    expect run_command("draw race.json --out heat") == CommandResult { stdout: order }
  })
}

test "a bow can be hidden by its own paddle" with scenarios {
  with_tool(() => {
    write_file("race.json", race_files.behind_own_paddle)
    order = """
      Photo finish
      1st?   lane 1    1.000 s
             Its paddle reached the line at 0.755 s, which doesn't count.
             The bow is hidden behind its own paddle, and could have arrived from 0.893 s to 1.046 s.
             The picture alone cannot settle this place.

      """
    expect run_command("draw race.json --out heat") == CommandResult { stdout: order }
  })
}

test "a bow whose tip is covered is hidden, though the deck behind the tip shows" with scenarios {
  with_tool(() => {
    write_file("race.json", race_files.tip_hidden)
    order = """
      Photo finish
      1st    lane 1    0.700 s
      2nd?   lane 3    1.000 s
             The bow is in view, but can't be put before or after what's hidden in lane 2.
             The picture alone cannot settle this place.
      3rd?   lane 2    1.010 s
             The bow is hidden behind lane 1, and could have arrived from 0.910 s to 1.540 s.
             The picture alone cannot settle this place.

      """
    expect run_command("draw race.json --out heat") == CommandResult { stdout: order }
  })
}

test "a paddle is timed from when the photo shows it" with scenarios {
  with_tool(() => {
    write_file("race.json", race_files.resting_paddle)
    expect run_command("draw race.json --out heat") == CommandResult {
      stdout: "Photo finish\n1st    lane 1    1.000 s\n       Its paddle reached the line at 0.930 s, which doesn't count.\n",
    }
  })
}

test "a paddle that's on the line as the picture starts gets no time" with scenarios {
  with_tool(() => {
    write_file("race.json", race_files.waiting_paddle)
    order = """
      Photo finish
      =1st   lane 3    2.000 s
             Tied with lanes 5 and 7, in the same column.
      =1st   lane 5    2.000 s
             Tied with lanes 3 and 7, in the same column.
      =1st   lane 7    2.000 s
             Tied with lanes 3 and 5, in the same column.
      4th    lane 1    2.183 s
             Its paddle is on the line as the picture starts, which doesn't count.

      """
    expect run_command("draw race.json --out heat") == CommandResult { stdout: order }
  })
}

test "a tag is kept off the raked bow in the next lane" with scenarios {
  with_tool(() => {
    write_file("race.json", race_files.tag_near_a_bow)
    order = """
      Exercise 1
      1st    lane 4    1.988 s  Dev
      2nd    lane 1    1.992 s  Ines
      3rd    lane 7    2.000 s  Ada
      4th    lane 8    2.098 s  Pia
      5th?   lane 9    2.936 s  Oskar
             The bow is hidden behind lane 8, and could have arrived from 2.894 s to 3.034 s.
             The picture alone cannot settle this place.
      6th?   lane 5    2.938 s  Kofi
             The bow is in view, but can't be put before or after what's hidden in lane 9.
             The picture alone cannot settle this place.
      7th    lane 6    3.038 s  Bo
      8th    lane 2    3.158 s  Jun
      9th    lane 3    3.160 s  Noor

      """
    expect run_command("draw race.json --out heat") == CommandResult { stdout: order }

    svg = read_file("heat/answer.svg") else panic("it was saved")
    answer_page.expect_clear_tags(race.parse(race_files.tag_near_a_bow), svg)
  })
}

test "a zoom adds close-ups, and changes neither the answer nor what's printed" with scenarios {
  tied_order = """
    Heat 2
    1st    lane 2    0.500 s  Bo
    =2nd   lane 1    0.502 s  Ada
           Tied with lane 4, in the same column.
    =2nd   lane 4    0.502 s  Cleo
           Tied with lane 1, in the same column.
    4th    lane 5    0.504 s  Dev

    """
  (command, zoom, boats, order) = each(
    ("draw heat.json", 4, 4, tied_order),
    ("draw short.json", 2, 2, "On the line\n1st    lane 2    0.005 s\n2nd    lane 1    0.010 s\n"),
    (
      "close 7 --lesson margin --boats 3",
      3,
      3,
      "K1 sprint, seed 7\n1st    lane 1    2.067 s  Fen\n2nd    lane 2    2.070 s  Dev\n3rd    lane 3    2.085 s  Ada\n",
    ),
  )
  with_tool(() => {
    write_file("heat.json", race_files.tie_for_second)
    write_file("short.json", race_files.on_the_line)
    expect run_command("{command} --zoom {zoom} -o near") == CommandResult { stdout: order }
    expect run_command("{command} -o far") == CommandResult { stdout: order }
    expect close_ups_in("near/practice.svg") == boats and close_ups_in("far/practice.svg") == 0
    expect read_file("near/answer.svg") == read_file("far/answer.svg")
  })
}

test "a full course is drawn at the largest zoom" with scenarios {
  var boats = List<Text>(), order = "Full course\n"
  for lane in 1..=20 {
    boats.push(
      "\{\"lane\":{lane},\"start\":2.{(40 - 2 * lane).zero_pad(2)},\"speeds\":[\{\"at\":0,\"speed\":4}]}"
    )
  }

  for place in 1..=20 {
    order.add(
      "{wording.ordinal(place).pad_end(7)}lane {"{21 - place}".pad_end(5)}0.{495 + 5 * place} s\n"
    )
  }

  camera = `{"column_ms":5,"distance":100,"height":40,"rows":1000}`
  with_tool(() => {
    write_file(
      "full.json",
      "\{\"title\":\"Full course\",\"camera\":{camera},\"boats\":[{boats.join(",")}]}",
    )
    expect run_command("draw full.json --zoom 8 -o full") == CommandResult { stdout: order }
    expect close_ups_in("full/practice.svg") == 20
  })
}

test "a bad race file is refused, with the place of the mistake" with scenarios {
  with_tool(() => {
    write_file("bad.json", duel.replace(`"lane":2`, `"lane":0`))
    expect run_command("draw bad.json -o heat") == refusal(`"boats[1].lane": must be 1 to 20`)
    expect run_command("draw x -o heat") == refusal(`"x": no such file or folder`)
  })
}

test "a race that can't be pictured is refused, and nothing is saved" with scenarios {
  (from, to, message) = each(
    (`"seconds":3`, `"seconds":0.5`, "no bow reaches the line while the camera runs"),
    (
      `"column_ms":2,"seconds":3},"boats":[`,
      `"column_ms":0.1},"boats":[{"lane":3,"start":15,"speeds":[{"at":0,"speed":5}]},`,
      "the picture would be 30571 columns wide, and the most is 30000: raise the camera's column_ms, or lower its seconds",
    ),
    (
      `"lane":2`,
      `"lane":20`,
      "the bow in lane 20 is smaller than a pixel: give the camera more rows, or more distance",
    ),
  )
  with_tool(() => {
    write_file("bad.json", duel.replace(from, to).replace(`"rows"`, `"distance":2,"rows"`))
    expect run_command("draw bad.json -o heat") == refusal(message)
    expect read_file("heat/practice.svg") is none
  })
}

test "a folder that can't be made is reported" with scenarios {
  with_tool(() => {
    result = run_command("draw duel.json -o duel.json/heat")
    expect result.exit_code == 3 and result.stderr.contains("duel.json")
  })
}

test "a power cut never leaves one race's answer beside another's picture"
    with Fs, Disk, FileInfo, FileControl = FakeDisk.new() {
  save("heat", "old", "old")
  Disk.power_loss_after = each(0..20)
  save("heat", "new", "new") catch io.Error(_) {}
  Disk.restart(each(0..10))
  if io.exists("heat/answer.svg") {
    expect io.read("heat/answer.svg") == io.read("heat/practice.svg")
  }
}

test "two runs into one folder never leave one's answer beside the other's picture" with scenarios {
  with_tool(() => {
    write_file("a.json", brief_duel)
    write_file("b.json", brief_duel.replace("4.99", "5.2"))
    scenarios.check_concurrent("draw a.json -o heat", "draw b.json -o heat")
  })
}
