// These tests run the real main on a simulated machine.
import server/scenarios { CommandResult, run_command }

const plain = `{"name": "Plain", "tilt": 30, "year": 360}`
const overturned = `{"name": "Plain", "tilt": 200, "year": 360}`

fn with_tool(scene: fn()) {
  files = [("plain.json", plain.bytes), ("bad.json", overturned.bytes)]
  scenarios.run(main, autostart: false, files: files, scene)
}

test "a planet is read" with scenarios {
  with_tool(() => {
    expect run_command("plain.json") == CommandResult { stdout: "Plain\n" }
  })
}

test "a missing or impossible planet is refused" with scenarios {
  with_tool(() => {
    expect run_command("x")
      == CommandResult { exit_code: 2, stderr: "seasons: \"x\": no such file or folder\n" }
    expect run_command("bad.json")
      == CommandResult { exit_code: 2, stderr: "seasons: bad.json: \"tilt\": must be 0 to 180\n" }
  })
}
