// approval-points [--safe] [--total N] [FILE]
import cli
import io
import system
import ./report
import ./rulebook { Rulebook }
import ./safe
import ./solver
import ./split
import ./totals { Total }

// Converts approval rules into points for each approver and a passing total, or
// shows that no such points exist. A rules file lists the approvers (optional,
// but it catches slips), the roles, and then each way to get approval:
//
//   approvers: Sato, Suzuki, Tanaka, Ito, Kato
//   directors = Sato, Suzuki
//   managers = Tanaka, Ito, Kato
//   approve: one director and two managers
//   approve: Sato and Suzuki
//
// Where no exact points exist, it splits the rules into several tests. With
// --safe, it gives safe points instead. They never pass a group that the rules
// refuse, and it lists the approved groups that need an extra consent. Earlier
// lines are favored, so put the most used "approve:" line first.
//
// With --total N, every test needs N to pass. Its points are scaled to N and
// rounded up. If that would pass a group that the rules refuse, it looks for
// other points out of N that pass the same groups as before. If it finds none
// for exact points or a split, it refuses the total. For safe points, it gives
// the best safe points out of N, and refuses only if those pass no group.
//
// Exits with 0 if there are exact points, 1 if there are none (even with
// --safe), and 2 for bad input.
data Options {
  safe: Bool,             // give safe points in place of a split
  total: Total?,          // give the points out of this passing total
  file: cli.FileOrDash?,  // the rules (standard input if left out)
}

Options is cli.Cli { total as "--total N", file as "FILE" }

const exit_points_found: u8 = 0
const exit_no_points: u8 = 1
const exit_bad_input: u8 = 2
const exit_output_lost: u8 = 3

fn report_error(exit_code: u8, message: Str) -> u8 {
  io.report(exit_code, "approval-points: {system.unquoted_line(message)}")
}

// Returns what to print, and the exit code.
fn answer_for(book: Rulebook, wants_safe: Bool, total: Total?) -> (Text, u8) {
  // Every test that's reported needs the chosen total.
  claim before report.of_points(_, shown) { total is none or total == shown.threshold }
  claim before report.of_safe_points(_, _, shown) { total is none or total == shown.threshold }
  claim before report.of_split(_, _, shown) {
    total is none or every part in shown.tests { total == part.threshold }
  }

  match solver.solve(book.policy) {
    :points(smallest) => {
      found = totals.convert_points(smallest, book.policy, total)
      (report.of_points(book, found), exit_points_found)
    }
    :impossible(evidence) if wants_safe => {
      found = safe.points_for(book, total)
      (report.of_safe_points(book, evidence, found), exit_no_points)
    }
    :impossible(evidence) => {
      suggestion = totals.convert_split(split.suggest(book.policy), book.policy, total)
      (report.of_split(book, evidence, suggestion), exit_no_points)
    }
  }
}

fn main() -> u8 {
  options = cli.read<Options>("approval-points") catch e { return cli.report(e) }
  input = io.reader_or_stdin(options.file?.path()).read_all() catch e {
    return report_error(exit_bad_input, "{e}")
  }

  book = rulebook.parse(input) catch e { return report_error(exit_bad_input, e.message()) }

  (answer, exit_code) = answer_for(book, options.safe, options.total) catch e {
    return report_error(exit_bad_input, report.of_unusable_total(book, e))
  }

  io.with_stdout(print => print(answer)) catch e {
    return report_error(exit_output_lost, "the output is incomplete: {e}")
  }

  exit_code
}
