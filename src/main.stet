// The `airflow` command. Only this module reads or prints anything.
import cli
import io
import ./checker
import ./numbers { Digits }
import ./operations
import ./parser
import ./problem { Problem }
import ./results
import ./summary
import ./tokens

// Nothing is calculated, and no result is printed, unless the whole worksheet passed the check.
claim before operations.Operation.calculate(_, _) { checker.check returned _ }
claim before io.write_stdout(_) { checker.check returned _ }

// The parser and the reports know only LF, so no other kind of line end gets that far.
claim before parser.parse(source) { not source.bytes.has('\r') }
claim before Problem.report(_, _, source) { not source.bytes.has('\r') }

// Checks the dimensions in a worksheet, and then prints its results.
data Options {
  file: cli.FileOrDash,  // the worksheet, or - for standard input
  check: Bool,           // calculate nothing, and list the dimensions that were inferred
  digits: Digits = 6,    // print N significant digits
}

Options is cli.Cli { file as "FILE" }

// It can't print, so no result gets out ahead of a mistake that's found later.
fn output_for(source: Str, options: Options) -> Text uses nothing {
  sheet = parser.parse(source)
  checked = checker.check(sheet)
  if options.check {
    summary.list_dimensions(checked)
  } else {
    results.list_results(checked, options.digits)
  }
}

fn main() -> u8 {
  options = cli.read<Options>("airflow") catch e { return cli.report(e) }
  bytes = io.reader_or_stdin(options.file.path()).read_all() catch e {
    return io.report(2, "airflow: {e}")
  }

  text = bytes.utf8() else return io.report(2, "airflow: {options.file} isn't UTF-8 text")
  source = tokens.with_lf_ends(text.trim_prefix("\u{feff}"))
  output = output_for(source, options) catch problem {
    io.print_error(problem.report(options.file.text(), source))
    return 1
  }

  io.write_stdout(output) catch e {
    return io.report(3, "airflow: the output is incomplete: {e}")
  }

  0
}
