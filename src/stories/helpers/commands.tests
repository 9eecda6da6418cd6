// Runs a command, and reads or checks what it prints.
import server/scenarios { run_command }

// Expects a command to fail with a message that has these words in it.
pub fn expect_refusal(command: Str, words: Str) {
  result = run_command(command)
  expect result.exit_code == 1 and result.stdout == "" and result.stderr.contains(words)
}

// Expects a plan and then a run to list just these messages, as in "hello to ann@a.example".
pub fn expect_sent(messages: [Str]) {
  for (command, verb) in [("plan", "would send"), ("run", "sent")] {
    lines = run_command(command).stdout.lines().map(line => Text(line))
    expect lines.filter(line => line.starts_with(verb)) == messages.map(what => "{verb} {what}")
  }
}

pub fn status_of(name: Str) -> Text {
  lines = run_command("status").stdout.lines().map(line => Text(line))
  line = lines.first_where(each_line => each_line.starts_with("{name}@")) else panic("it's there")
  line.cut_text(": ").1 else panic("a line has a colon")
}

// More file operations than a run makes.
pub const many_operations = 160
