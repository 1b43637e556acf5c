// memjudge --model MODEL [TRACE]
import cli
import io
import system
import ./answer { Incomplete, Question }
import ./model { Model }
import ./report { TooSoon }
import ./trace { LineNumber, Mistake, NoAccesses }

// Checks a trace of loads and stores against a memory model, and prints a valid ordering or a short
// cycle. Exits with 0 if it's valid, 1 if it's broken, and 2 if it can't be judged.
data Options {
  file: cli.FileOrDash?,  // the trace, or else standard input
  model: Text,  // strict, queued, banked, loose, or the pairs to keep, as in load-load,store-store
  no_forwarding: Bool,  // a core can't read its own store before the others can
  quiet: Bool,  // print only the verdict
  until: Text?,  // judge only the loads, stores, atomics and fences on lines 1 to LINE
}

Options is cli.Cli {
  file as "TRACE", model as "-m --model MODEL", quiet as "-q --quiet", until as "--until LINE"
}

fn complain(exit_code: u8, message: Str) -> u8 {
  io.report(exit_code, "memjudge: {system.unquoted_line(message)}")
}

fn parse_line(digits: Str) -> LineNumber? {
  number = try digits.parse_digits(10)
  if number == 0 { none } else { LineNumber.of(number) }
}

fn main() -> u8 {
  // Apart from `--help`, only a valid trace exits with 0.
  claim if result == 0 { answer.answer returned true or cli.report called }

  options = cli.read<Options>("memjudge", reject_repeats: true) catch e { return cli.report(e) }
  keeps = model.parse_keeps(options.model) else return complain(
    2,
    "--model is strict, queued, banked, loose, or pairs such as load-load,store-store",
  )

  var until: LineNumber? = none
  if options.until is some(digits) {
    until =
      parse_line(digits) else return complain(2, "--until is a line from 1 to {trace.max_lines}")
  }

  promise = Model { keeps, forwards: not options.no_forwarding }
  question = Question { model: promise, is_quiet: options.quiet, until }
  is_valid = answer.answer(options.file?.path(), question) catch e {
    return match e {
      Mistake(mistake) => complain(2, "line {mistake.line}: {mistake.message}")
      NoAccesses(_) => complain(2, "the trace has no loads or stores")
      TooSoon(:before_any_access) =>
        complain(2, "the trace has no loads or stores up to --until's line")
      TooSoon(:before_store(load, store)) => complain(
        2,
        "line {load}: the value that this loaded is stored on line {store}, which --until leaves out",
      )
      io.Error(error) if error.reason is :changed =>
        complain(2, "\"{error.path}\": the file changed while it was being judged")
      io.Error(error) => complain(2, "{error}")
      Incomplete(output) => complain(3, "the output is incomplete: {output.error}")
    }
  }

  if is_valid { 0 } else { 1 }
}
