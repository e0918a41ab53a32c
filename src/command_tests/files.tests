// What a run does to the user's files.
import server/scenarios { CommandResult, check_all_or_nothing, read_file_bytes }
import ../main { plain, run_on, saved_picture, with_tool }

test "a refused run leaves the files alone" with scenarios {
  with_tool(() => {
    expect run_on(plain, "", out: "./p.json") == CommandResult {
      exit_code: 2,
      stderr: "seasons: the plate would overwrite the planet's file\n",
    }

    expect run_on(plain, "-s 4096").stderr.contains("100,000,000 pixels")
    expect saved_picture() is none
  })
}

test "a plate that can't be saved is reported, and nothing is listed" with scenarios {
  with_tool(() => {
    result = run_on(plain, "-s 16 -n 1", out: "nowhere/p.ppm")
    expect result.exit_code == 3 and result.stdout == ""
    expect read_file_bytes("nowhere/p.ppm") is none
  })
}

test "whatever fails, the plate is the old one or the new one" with scenarios {
  with_tool(() => {
    expect run_on(plain, "-s 16 -d 90").exit_code == 0
    check_all_or_nothing("p.json -o p.ppm -s 16 -d 0")
  })
}
