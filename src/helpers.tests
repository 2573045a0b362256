// Runs a whole worksheet, for the tests of any module. main.tests has helpers that run the command.
import ./checker
import ./numbers { Digits }
import ./parser
import ./results
import ./summary

// Returns what the worksheet prints, or fails with its first problem.
pub fn output(source: Str, digits: Digits) -> Text {
  results.list_results(checker.check(parser.parse(source)), digits)
}

// Returns the results, or else the report.
pub fn outcome(source: Str) -> Text {
  output(source, 6).trim_end() catch e { e.report("w", source) }
}

// Returns the first line of the outcome.
pub fn headline(source: Str) -> Text { outcome(source).cut('\n').0 }

// Returns what `--check` prints.
pub fn listing(source: Str) -> Text {
  summary.list_dimensions(checker.check(parser.parse(source))).trim_end()
}
