// Judges a trace and prints the answer. A replay (replay.stet) is tried first, and any trace that
// it doesn't suit is read again and judged by its whole graph. Both give the same answer.
import cores
import io
import ./conclusion { Conclusion, conclude }
import ./input { BlockBytes, Input, each_stream_line }
import ./model { Model }
import ./ordering
import ./quoting
import ./replay { Replay, Unsuited }
import ./report { Report }
import ./source { Baseline, Source }
import ./trace { LineNumber, Trace, truncated }

pub data Question {
  model: Model,
  is_quiet: Bool,             // Only the verdict is wanted.
  until: LineNumber? = none,  // The events on later lines are read, but not judged.
  block_bytes: BlockBytes = 1 << 18,
}

// Some of the answer may have been printed.
pub data Incomplete { error: io.Error }

// Whether a replay of the trace, or of a mended copy, has had no doubts.
spec fn is_replayed_valid(model: Model) -> Bool {
  any Replay.finish(_, _) returned replayed { replayed.is_valid and replayed.model == model }
}

// Whether a replay or the whole graph has found the trace valid in this model, up to this line.
spec fn is_found_valid(model: Model, until: LineNumber?) -> Bool {
  (until is none and is_replayed_valid(model))
    or any Report.new(_, promise, last_line) returned found {
      found.finding is :judged(:valid(_)) and promise == model and last_line == until
    }
}

spec fn is_borne_out(shown: Report, model: Model) -> Bool {
  shown.finding is :judged(:broken(cycle))
    and last quoting.holds_in_whole(checked, _, _, _, promise) returned true
    and checked == cycle
    and promise == model
}

spec fn is_justified(concluded: Conclusion, model: Model) -> Bool {
  (if concluded is :broken(shown) { is_borne_out(shown, model) } else { is_replayed_valid(model) })
    and (if concluded is :valid(access_count) { access_count > 0 })
    and (if concluded is :ordered(replayed, _) { replayed.access_count > 0 })
}

spec fn is_checked_since_read() -> Bool {
  (after io.File.read_at(_, _, _) returned _ { Source.check_size_and_time returned _ })
    and after io.Reader.fill(_, _) returned _ { Source.check_size_and_time returned _ }
}

// Returns whether the trace is valid. With no path, it's on standard input.
pub fn answer(path: Path?, question: Question) -> Bool {
  // Nothing else can get a trace called valid, in print or in the result.
  claim before report.valid_headline(_, _) { is_found_valid(question.model, question.until) }
  claim if succeeds and result { is_found_valid(question.model, question.until) }

  // Nor can part of a trace be taken for the whole.
  claim before report.valid_headline(_, until) { until == question.until }

  // Nor is a trace called valid, in either way, unless at least one load or store was judged.
  claim before report.valid_headline(access_count, _) { access_count > 0 }
  claim if succeeds and result { report.valid_headline called }

  // An excerpt's cycle is only printed once the whole trace's own lines have borne it out.
  claim before print_report(shown, _, _) {
    (any Report.new(_, _, _) returned whole { identical(whole, shown) })
      or is_borne_out(shown, question.model)
  }

  // There's no verdict until the file has been found unchanged, after all that was read of it.
  claim before report.valid_headline(_, _) { is_checked_since_read() }
  claim before Report.headline(_) { is_checked_since_read() }

  opened = if path is some(name) { io.open(name) } else { io.open_stdin() }
  source = if opened is some(file) { Source.of_file(file) } else { Source.of_stdin() }
  is_valid = answer_source(source, question) catch e {
    // What looks like a fault in the text may have come of a change.
    if e is not Incomplete(_) { source.check_size_and_time() }
    fail e
  }

  source.check_size_and_time() catch error { fail Incomplete { error } }
  is_valid
}

fn answer_source(source: Source, question: Question) -> Bool {
  match source.seekable_size() {
    some(size) => answer_file(Input { source, size, block_bytes: question.block_bytes }, question)
    none => answer_stream(source, question)
  }
}

fn answer_file(input: Input, question: Question) -> Bool {
  var baseline = Baseline.new()
  concluded = replay_file(input, question, edit baseline) catch Unsuited(_) {
    var trace = Trace {}
    input.each_line(baseline, line => add_line(edit trace, line))
    return by_graph(trace, input.source, question)
  }

  print_conclusion(concluded, input, question)
}

fn answer_stream(source: Source, question: Question) -> Bool {
  var reader = source.reader()
  concluded = replay_stream(edit reader, source, question) catch Unsuited(_) {
    var trace = Trace {}
    each_stream_line(reader, line => add_line(edit trace, line))
    return by_graph(trace, source, question)
  }

  input = Input.of_kept(source, reader.buffered(), question.block_bytes)
  print_conclusion(concluded, input, question)
}

// It sets the baseline once it has read the whole file. If it gives up before that, the whole
// graph's read counts as the first.
fn replay_file(input: Input, question: Question, edit baseline: Baseline) -> Conclusion {
  // So the whole graph can always take over.
  claim never uses Stdout
  claim if succeeds {
    question.until is none and is_justified(result, question.model)
  }

  replay = advance_to_end(start_replay(question), input)
  baseline = copy replay.baseline
  finish_replay(replay, input, question)
}

// The reader keeps all that it has read. That's replayed in batches as it comes, so that a mistake
// is found without waiting for the end.
fn replay_stream(edit reader: io.Reader, source: Source, question: Question) -> Conclusion {
  claim never uses Stdout
  claim if succeeds {
    question.until is none and is_justified(result, question.model)
  }

  block_bytes = question.block_bytes
  var replay = start_replay(question), wanted = 2 * block_bytes, searched = 0
  while reader.fill(wanted) >= wanted {
    text = reader.buffered()
    if text[searched..].find_last('\n') is some(at) {
      input = Input.of_kept(source, text, block_bytes)
      replay = replay.advance(input, Size((searched + at + 1) / block_bytes))
    }

    searched = text.size
    wanted = text.size + min(text.size, 32 * block_bytes)
  }

  input = Input.of_kept(source, reader.buffered(), block_bytes)
  finish_replay(advance_to_end(replay, input), input, question)
}

// Only the graph can judge part of a trace.
fn start_replay(question: Question) -> Replay {
  if question.until is not none { fail Unsuited {} }

  Replay.new(question.model)
}

fn advance_to_end(take replay: Replay, input: Input) -> Replay {
  // Starting the cores would take longer than graphing so little.
  if input.size < input.block_bytes / 16 { fail Unsuited {} }

  replay.advance(input, input.block_count())
}

fn finish_replay(take replay: Replay, input: Input, question: Question) -> Conclusion {
  claim if succeeds { is_justified(result, question.model) }

  replayed = replay.finish(input)
  if replayed.model != question.model { panic("the replay is of another model") }
  conclude(replayed, input, question.is_quiet)
}

fn print_conclusion(concluded: Conclusion, input: Input, question: Question) -> Bool {
  match concluded {
    :broken(found) => return print_report(found, input.source, question)
    :valid(access_count) => print_valid(access_count, input.source)
    :ordered(replayed, pieces) => {
      print_valid(replayed.access_count, input.source)
      ordering.print(pieces, input, replayed, question.model) catch error {
        fail Incomplete { error }
      }
    }
  }

  true
}

fn print_valid(access_count: Size, source: Source) {
  print(source, write => write("{report.valid_headline(access_count, none)}\n"))
}

const byte_order_mark = "\u{feff}"

fn add_line(edit trace: Trace, line: [u8]) {
  if line.last() != '\n' { fail truncated(Int(trace.line_count) + 1) }
  trace.add_line(
    if trace.line_count == 0 { line.strip_prefix(byte_order_mark) else line } else { line }
  )

  // The graph's lists are read at random, but a small trace would only waste huge pages.
  if trace.line_count == 100_000 { cores.use_huge_pages() }
}

fn by_graph(take trace: Trace, source: Source, question: Question) -> Bool {
  print_report(Report.new(trace, question.model, question.until), source, question)
}

fn print_report(found: Report, source: Source, question: Question) -> Bool {
  claim if succeeds { result == found.is_valid() }
  claim if succeeds and result { report.valid_headline called }

  print(source, write => {
    write("{found.headline()}\n")
    if not question.is_quiet { found.write_details(write) }
  })

  found.is_valid()
}

// Every verdict is printed here.
fn print(source: Source, fill: fn(fn([u8]) fails io.Error) fails io.Error) {
  source.check_size_and_time()
  io.with_stdout(fill) catch error { fail Incomplete { error } }
}
