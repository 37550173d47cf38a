// These tests run the real main on a simulated machine.
import server/scenarios { CommandResult, run_command }

const duel = `
  {"title":"Duel","boats":[
  {"lane":1,"name":"Ada","start":5,"speeds":[{"at":0,"speed":5}]},
  {"lane":2,"name":"Bo","start":4.99,"speeds":[{"at":0,"speed":5}]}]}
  `

fn with_tool(scene: fn()) {
  scenarios.run(main, autostart: false, files: [("duel.json", duel)], scene)
}

test "a race is read" with scenarios {
  with_tool(() => {
    expect run_command("duel.json") == CommandResult { stdout: "Duel\n" }
  })
}

test "a bad race file is refused, with the place of the mistake" with scenarios {
  with_tool(() => {
    scenarios.write_file("bad.json", duel.replace(`"lane":2`, `"lane":0`))
    expect run_command("bad.json")
      == CommandResult { exit_code: 2, stderr: "photofinish: \"boats[1].lane\": must be 1 to 20\n" }
    expect run_command("x")
      == CommandResult { exit_code: 2, stderr: "photofinish: \"x\": no such file or folder\n" }
  })
}
