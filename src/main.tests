// These tests run the real main on a simulated machine.
import server/scenarios { CommandResult, run_command }

fn play(arguments: Str, input: Str) -> CommandResult {
  var result = CommandResult {}
  scenarios.run(main, autostart: false, () => { result = run_command(arguments, input: input) })
  result
}

// A transcript begins with a command line, such as "$ tmp/main 1". Each line that begins with ">"
// is typed, and the rest is all that the game prints.
fn expect_transcript(transcript: Str) {
  lines = transcript.lines()
  var typed = "", printed = ""
  for line in lines[1..] {
    if line.strip_prefix(">") is some(command) {
      typed.add("{command.trim_prefix(" ")}\n")
    } else {
      printed.add("{line}\n")
    }
  }

  expect play(lines[0].trim_prefix("$ tmp/main "), typed) == CommandResult { stdout: printed }
}

const sittings = embed "sittings/"

test "each sitting in src/sittings plays just as it's written" with scenarios {
  (_, transcript) = sittings[each(0..sittings.size)]
  expect_transcript(transcript.utf8() else panic("a transcript is text"))
}

const readme: Str = embed "../README.md"

test "the example in README.md plays just as it's shown" with scenarios {
  (_, some(rest)) = readme.cut_text("```text\n") else panic("there's no example")
  (example, _) = rest.cut_text("```")
  expect example.contains("It can't be done with less.")
  expect_transcript("{example}\n")
}

test "a commission can be played to its end" with scenarios {
  result = play("", "grind a\nwater a\npaint a\n" + "water a\r\npaint a\n".repeat(4))
  expect result.exit_code == 0 and result.stderr == ""
  expect result.stdout.starts_with("FIVE SHADES OF INK\n")
  expect result.stdout.contains("You ground no more than the recipe. It can't be done with less.")
}

test "nothing is read after quit" with scenarios {
  expect play("", "quit\ngrind a\n") == play("", "")
}

test "the command line chooses the first commission" with scenarios {
  expect play("3", "").stdout.contains("Commission 3: Bamboo After Rain")
}

test "a commission that doesn't exist is refused" with scenarios {
  result = play(each("0", "first", "1 2"), "")
  expect result.exit_code == 2 and result.stdout == "" and result.stderr.starts_with("ink: ")
}
