// Runs the real main on a simulated machine. Each command's tests are in commands/.
import server/scenarios { CommandResult, run_command, start_command }

fn with_tool(scene: fn()) { scenarios.run(main, autostart: false, scene) }

pub fn shadesim(command: Str) -> CommandResult {
  var ending = CommandResult {}
  with_tool(() => { ending = run_command(command) })
  ending
}

// What a command prints, which has to succeed with nothing on standard error.
pub fn printed_by(command: Str) -> Text {
  ending = shadesim(command)
  expect ending.exit_code == 0 and ending.stderr == ""
  ending.stdout
}

const golden = embed "golden/"

pub fn golden_text(name: Str) -> Text {
  file = golden.first_where(file => file.0 == name) else panic("{name} is in golden/")
  file.1.utf8_lossy()
}

test "a reader that goes away ends the tool with 141" with scenarios {
  with_tool(() => {
    process = start_command("curve --max-voltage 251")
    process.close_output()
    expect process.wait_for_exit(1m) == 141
  })
}
