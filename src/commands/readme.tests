// Follows the README's example, so that it goes on running as it's shown.
import server/scenarios { CommandResult, run_command, write_file }
import /src/main { with_tool }

const readme: [u8] = embed "../../README.md"

// What's inside each of the README's fenced blocks of this kind.
fn blocks(kind: Str) -> List<Text> {
  parts = readme.utf8_lossy().split_text("```").map(part => Text(part))
  parts.filter_map(part => part.strip_prefix("{kind}\n").map(inside => Text(inside)))
}

test "the README's example runs as shown, from a night file to a payroll" with scenarios {
  with_tool(() => {
    write_file("friday.txt", blocks("night")[0])
    sessions = blocks("console")
    expect sessions.size == 3
    for session in sessions {
      (command, some(stdout)) = session.cut('\n') else panic("expected a command and its output")
      expect run_command(command.trim_prefix("$ tippool ")) == CommandResult { stdout }
    }
  })
}
