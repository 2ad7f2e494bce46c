// approval-points [FILE]
import cli
import io
import system
import ./report
import ./rulebook
import ./solver
import ./split

// Converts approval rules into points for each approver and a passing total, or
// shows that no such points exist. A rules file lists the approvers (optional,
// but it catches slips), the roles, and then each way to get approval:
//
//   approvers: Sato, Suzuki, Tanaka, Ito, Kato
//   directors = Sato, Suzuki
//   managers = Tanaka, Ito, Kato
//   approve: one director and two managers
//   approve: Sato and Suzuki
//
// Exits with 0 if there are points, 1 if there are none, and 2 for bad input.
data Options {
  file: cli.FileOrDash?,  // the rules (standard input if left out)
}

Options is cli.Cli { file as "FILE" }

const exit_points_found: u8 = 0
const exit_no_points: u8 = 1
const exit_bad_input: u8 = 2
const exit_output_lost: u8 = 3

fn report_error(exit_code: u8, message: Str) -> u8 {
  io.report(exit_code, "approval-points: {system.unquoted_line(message)}")
}

fn main() -> u8 {
  options = cli.read<Options>("approval-points") catch e { return cli.report(e) }
  input = io.reader_or_stdin(options.file?.path()).read_all() catch e {
    return report_error(exit_bad_input, "{e}")
  }

  book = rulebook.parse(input) catch e { return report_error(exit_bad_input, e.message()) }

  (answer, exit_code) = match solver.solve(book.policy) {
    :points(found) => (report.of_points(book, found), exit_points_found)
    :impossible(evidence) =>
      (report.of_impossible(book, evidence, split.suggest(book.policy)), exit_no_points)
  }

  io.with_stdout(print => print(answer)) catch e {
    return report_error(exit_output_lost, "the output is incomplete: {e}")
  }

  exit_code
}
