// Helpers that run the real main on a simulated machine. The tests that use them are in command/,
// with a file for each subject.
import server/scenarios { CommandResult, read_file, run_command, write_file }

pub const command = "manual app shots"

pub fn with_tool(files: [(Str, [u8])] = [], scene: fn()) {
  scenarios.run(main, autostart: false, files: files, scene)
}

pub fn printed(exit_code: u8, lines: [Str]) -> CommandResult {
  CommandResult { exit_code, stdout: lines.map(line => "{line}\n").join("") }
}

pub fn refusal(message: Str) -> CommandResult {
  CommandResult { exit_code: 2, stderr: "retake: {message}\n" }
}

pub fn picture(name: Str) -> Text { read_file("shots/{name}.svg") else "no file" }

// Runs one session on a manual and an app's screens, and also returns how often it signed up.
pub fn run_alone(manual: Str, screens: Str, options: Str = "") -> (CommandResult, Int) {
  write_file("manual.txt", manual)
  write_file(
    "app",
    `{"name": "Acme", "start": "home", "values": {"unread": "3"}, "screens": ` + screens + "}",
  )
  earlier = Browser.reset.calls.size
  result = run_command("manual.txt app shots -j 1 --settle 4ms {options}".trim())
  (result, Browser.reset.calls.size - earlier)
}
