// These tests run the real main on a simulated machine.
import server/scenarios {
  CommandResult, check_all_or_nothing, read_file, read_file_bytes, run_command,
}
import ./decoder

fn with_tool(scene: fn()) {
  scenarios.run(main, autostart: false, files: [("notes", "mine")], scene)
}

test "a sample is a log that can be decoded" with scenarios {
  with_tool(() => {
    expect run_command("sample shift -o a") == CommandResult {}
    expect decoder.decode(read_file_bytes("a") else panic("it was saved")) == samples.shift()
    expect run_command("sample highway --km 2 -o b") == CommandResult {}
    expect decoder.decode(read_file_bytes("b") else panic("it was saved")) == samples.highway(2)
  })
}

test "a sample never replaces a file" with scenarios {
  with_tool(() => {
    expect run_command("sample shift -o notes")
      == CommandResult { exit_code: 2, stderr: "stripes: \"notes\": it already exists\n" }
    expect read_file("notes") == "mine"
  })
}

test "whatever fails, a sample is whole or missing" with scenarios {
  with_tool(() => check_all_or_nothing("sample shift -o a"))
}

test "a wrong command line is refused" with scenarios {
  with_tool(() => {
    expect run_command(
      each("", "sample shift", "sample lane -o a", "sample highway --km 4295 -o a")
    ).exit_code == 2
    expect run_command("--help").stdout.contains("usage")
  })
}
