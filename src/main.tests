// These tests run the real main on a simulated machine.
import server/scenarios { CommandResult, run_command }

fn play(arguments: Str, input: Str) -> CommandResult {
  var result = CommandResult {}
  scenarios.run(main, autostart: false, () => { result = run_command(arguments, input: input) })
  result
}

test "a commission can be played to its end" with scenarios {
  result = play("", "grind a\nwater a\npaint a\n" + "water a\r\npaint a\n".repeat(4))
  expect result.exit_code == 0 and result.stderr == ""
  expect result.stdout.starts_with("FIVE SHADES OF INK\n")
  expect result.stdout.contains("You ground no more than the recipe. It can't be done with less.")
}

test "nothing is read after quit" with scenarios {
  expect play("", "quit\ngrind a\n") == play("", "")
}

test "the command line chooses the first commission" with scenarios {
  expect play("3", "").stdout.contains("Commission 3: Bamboo After Rain")
}

test "a commission that doesn't exist is refused" with scenarios {
  result = play(each("0", "first", "1 2"), "")
  expect result.exit_code == 2 and result.stdout == "" and result.stderr.starts_with("ink: ")
}
