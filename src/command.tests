// Runs the real main on a simulated machine.
import server/scenarios { CommandResult, run_command }
import ./main

// The machine has these rules in rules.txt.
pub fn with_machine(rules: Str, scene: fn()) {
  scenarios.run(main.main, autostart: false, files: [("rules.txt", rules)], scene)
}

// Gives the rules on standard input.
pub fn run(arguments: Str, rules: Str) -> CommandResult {
  var answer = CommandResult {}
  with_machine(rules, () => { answer = run_command(arguments, input: rules) })
  answer
}

// Tries the rules both in a file and on standard input.
pub fn expect_answer(options: Str, rules: Str, answer: CommandResult) {
  with_machine(rules, () => {
    expect run_command("{options} rules.txt") == answer
    expect run_command(options, input: rules) == answer
  })
}

pub fn exact(stdout: Str) -> CommandResult { CommandResult { exit_code: 0, stdout } }

pub fn impossible(stdout: Str) -> CommandResult { CommandResult { exit_code: 1, stdout } }

pub fn refusal(message: Str) -> CommandResult {
  CommandResult { exit_code: 2, stderr: "approval-points: {message}\n" }
}

pub fn refusal_of_total(total: Int, group: Str) -> CommandResult {
  reason = "rounding up would pass a group that the rules refuse: {group}"
  refusal("--total {total} can't be used, since {reason}")
}
