// These tests run the real main on a simulated machine.
import server/scenarios { CommandResult, run_command, write_file }

fn with_tool(scene: fn()) {
  scenarios.run(main, autostart: false, files: [("manual", "picture home\n")], scene)
}

fn refusal(message: Str) -> CommandResult {
  CommandResult { exit_code: 2, stderr: "retake: {message}\n" }
}

test "a manual is read, or refused with the line that's wrong" with scenarios {
  with_tool(() => {
    expect run_command("manual") == CommandResult { stdout: "home\n" }
    expect run_command("absent") == refusal("absent: no such file or folder")

    write_file("manual", "picture a\npicture a\n")
    expect run_command("manual") == refusal("manual:2: another picture has this name")
  })
}
