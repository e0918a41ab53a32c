// These tests run the real main on a simulated machine.
import server/scenarios { CommandResult, run_command }

const plain = `{"name": "Plain", "tilt": 30, "year": 360}`
const overturned = `{"name": "Plain", "tilt": 200, "year": 360}`

fn with_tool(scene: fn()) {
  files = [("plain.json", plain.bytes), ("bad.json", overturned.bytes)]
  scenarios.run(main, autostart: false, files: files, scene)
}

test "the views are spread over the year, or are of the days that were asked for" with scenarios {
  with_tool(() => {
    expect run_command("plain.json").stdout.count("Day") == 8
    expect run_command("plain.json --views 2").stdout.contains("2. Northern autumn equinox\n")
    expect run_command("plain.json --day 90").stdout.starts_with("1. Northern summer solstice\n")
    expect run_command("plain.json {each("-d 1 -n 2", "-d -1", "-d inf", "-n 0")}").exit_code == 2
  })
}

test "a missing or impossible planet is refused" with scenarios {
  with_tool(() => {
    expect run_command("x")
      == CommandResult { exit_code: 2, stderr: "seasons: \"x\": no such file or folder\n" }
    expect run_command("bad.json")
      == CommandResult { exit_code: 2, stderr: "seasons: bad.json: \"tilt\": must be 0 to 180\n" }
  })
}
