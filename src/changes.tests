// A file that changes while it's judged. The real main is tried with changes that show in its size
// or time, and then `answer` with rewrites that only the checksums can show.
import io
import random
import sim
import system { OpenFile }
import server/scenarios { CommandResult, run_command, start_command, write_file }
import ./answer { Incomplete, Question, answered, any_lines, any_question, damaged_lines, printed }
import ./input { BlockBytes }
import ./main { buffering, refused, with_tool }
import ./samples { model_of, text_of }

const file_changed = refused(`"trace": the file changed while it was being judged`)

// Long enough for a replay to be tried.
const padding = "p load 0x100 0x0\n".repeat(1000)

// Judges the file `trace`, and gives it other text just before the tool's nth file operation. The
// first two open it and take its size. Returns none if there aren't that many.
fn run_while_changing(options: Str, operation: Int, text: Str) -> CommandResult? {
  (outcome, changed) = sim.pause_at_file_operation(
    operation,
    1m,
    () => run_command("{options} trace"),
    _ => write_file("trace", text),
  )

  if changed is none { none } else { outcome }
}

test "a broken trace that's emptied once it has been replayed isn't called valid" with scenarios {
  with_tool(() => {
    write_file("trace", "{padding}a store 0x8 0x1\norder 0x8 0x1\na load 0x8 0x0\n")
    expect run_while_changing("-m queued", 4, "") == file_changed
  })
}

test "a garbage load that moves to a part that has been read doesn't get the trace called valid"
    with scenarios {
  options = "-q -m strict{each(" --until 1000000", "")}"
  (loads, garbage) = ("c0 load 0x10 0x0\n".repeat(20_000), "c0 load 0x10 0x7\n")
  with_tool(() => {
    write_file("trace", "{loads}{garbage}")
    scenarios.wait(1s)
    expect run_while_changing(options, 4, "{garbage}{loads}") == file_changed
  })
}

// A replay reads all of these. It finds them valid, cuts out a cycle and a lost update, has doubts
// and no cycle at the very end and before it, and leaves the last two to the whole graph.
const replayed_traces = [
  "a store 0x8 0x1\norder 0x8 0x1\nb load 0x8 0x1\n",
  "init 0x8 0x2\na store 0x8 0x1\norder 0x8 0x1\na load 0x8 0x2\n",
  "a store 0x8 0x1\norder 0x8 0x1\nb atomic 0x8 0x0 0x2\norder 0x8 0x2\n",
  "a store 0x8 0x1\nb load 0x8 0x1\norder 0x8 0x1\n",
  "a store 0x8 0x1\nb load 0x8 0x1\norder 0x8 0x1\nb fence\n",
  "a store 0x8 0x1\norder 0x8 0x1\na load 0x8 0x0\n",
  "a store 0x8 0x1\na load 0x8 0x2\n",
].map(ending => "{padding}{ending}")

// These also get the whole graph's answer, or are refused in each way that a text can be.
const all_traces = replayed_traces + [
  "{padding}{buffering}",
  buffering,
  "{padding}a lod 0x8 0x0\n",
  "{padding}a load 0x8",
  "a store x 1\na store x 2\n",
  "a load x 1\na fence\nb store x 1\n",
  "a fence\n",
  "",
]

// Tries writing the text before each file operation. All that's printed has to be the start of the
// original's answer.
fn expect_change_is_refused(options: Str, original: Str, original_answer: Str, text: Str) {
  var operation = 3
  loop {
    write_file("trace", original)
    scenarios.wait(1s)
    process = start_command("{options} trace")
    (exit_code, printed_before) = sim.pause_at_file_operation(
      operation,
      1m,
      () => process.wait_for_exit(1m),
      _ => {
        write_file("trace", text)
        process.stdout()
      },
    )

    if (printed_before else break).is_empty() {
      expect exit_code == 2 and process.stdout() == "" and process.stderr() == file_changed.stderr
    } else {
      expect exit_code == 3 and process.stderr().contains(`"trace": it has changed`)
      expect original_answer.starts_with(process.stdout())
    }

    operation += 1
  }

  expect operation > 4
}

test "a file that's written to at any point gets no verdict, or exit code 3 if it has had one"
    with scenarios {
  original = each(all_traces)
  options = "-m queued{each("", " -q", " --until 2")}"
  with_tool(() => {
    write_file("trace", original)
    unchanged = run_command("{options} trace")
    for text in [
      copy original,
      "{original}a load 0x18 0x0\n",
      "{original}7\nc0 lod",
      original.replace("a store", "# store"),
      original.replace("load", "lod "),
      "{padding}{padding}".replace("p", "q"),
      "{original.trim_suffix("\n")} ",
      copy original.trim_suffix("\n"),
      copy original[..original.size / 2],
      "",
    ] {
      expect_change_is_refused(options, original, unchanged.stdout, text)
    }
  })
}

test "renaming a file, or moving another over its name, isn't a change" with scenarios {
  original = each(all_traces)
  is_replaced = each(false, true)
  with_tool(() => {
    write_file("trace", original)
    expected = run_command("-m queued trace")
    write_file("other", "a load x 7\n")
    (outcome, _) = sim.pause_at_file_operation(
      3,
      1m,
      () => run_command("-m queued trace"),
      _ => if is_replaced { io.rename("other", "trace") } else { io.rename("trace", "other") },
    )

    expect outcome == expected and scenarios.read_file("trace") != original
  })
}

// A file that's rewritten between reads, but keeps its size and its modification time.
shared type FickleFile {
  texts: List<Text>,  // What each read finds, in turn. The last one stays.
  seen: List<u8>,     // Each byte as it was last read.
}

port Contents {
  fill(at: Int, edit into: [u8])
}

FickleFile is Contents {
  fn fill(edit self, at: Int, edit into: [u8]) {
    into.copy_from(@texts[0].bytes[at..at + into.size])
    @seen[at..at + into.size].copy_from(into)
    if @texts.size > 1 { _ = @texts.remove(0) }
  }
}

// It takes a second type to stand in for the disk, since a shared one can't forward a wait.
type FickleDisk {}

FickleDisk is Disk {
  fn read_at_yielding(self, _file: OpenFile, at: Int, edit into: [u8]) -> Disk.read_at_yielding {
    Contents.fill(at, edit into)
    :ok(into.size)
  }

  forward open, open_like, open_to_change, open_above, save_target, draft, draft_in_turn, draft_like
  forward create_to_replace, publish, copy_range, read_at, write_at, sync, sync_yielding
  forward resize, reserve, truncate_and_reopen, size, stat_file, lock, is_locked, sync_parent
  forward unlink, keep_open, free_space, close, real_path
}

test "a rewrite between a whole replay and the whole graph's read is refused" with answer {
  // The replay reads the one block, and then leaves this stale load of a default 0 to the graph.
  stale = "a store 8 1\norder 8 1\na load 8 0\n"
  io.save("trace", stale)
  texts: List<Text> = [stale, stale.replace("load 8 0", "load 8 1")]
  var file = FickleFile { texts, seen: List.filled(stale.size, 0) }
  question = Question { model: model_of("queued"), is_quiet: each(false, true), block_bytes: 64 }
  with Contents = edit file, Disk = FickleDisk {} {
    expect answer.answer("trace", question) fails io.Error { reason: :changed, .. }
  }
}

// The file may be refused, but any whole answer has to be right for the bytes that were read.
fn expect_answer_to_one_text(texts: [Text], question: Question) {
  io.save("trace", texts[0])
  var file = FickleFile { texts: copy texts, seen: List.filled(texts[0].size, 0) }
  is_valid = with Contents = edit file, Disk = FickleDisk {} {
    answer.answer("trace", question)
  } catch e {
    has_verdict = not answer.take_output().is_empty()
    match e {
      io.Error(error) => expect error.reason is :changed and not has_verdict
      Incomplete(output) => expect output.error.reason is :changed and has_verdict
      else => expect not has_verdict
    }

    return
  }

  expect printed(is_valid) == answered(file.seen.utf8_lossy(), question)
}

test "a file that gets longer lines partway, at the same size, doesn't cause a panic" with answer {
  (before, after) = ("c0 load 0x10 0x0\n".repeat(18), "c0 load 0x100 0x0\n".repeat(17))
  question = Question { model: model_of("strict"), is_quiet: true, block_bytes: 64 }
  expect_answer_to_one_text(List.filled(each(1..5), before) + [after], question)
}

test "no rewrite between any two reads causes a panic, or an answer to no one text" (seed: u32)
    with answer {
  var rng = random.new(seed)
  for _ in 0..10 {
    var lines = any_lines(edit rng, rng.choice([0.0, 0.01, 0.05]) else 0.0)
    lines.insert(rng.between(0, lines.size), "#".repeat(rng.below(1000)))
    var others = copy lines
    (at, other) = (rng.below(lines.size), rng.below(lines.size))
    match rng.below(5) {
      0 => others = damaged_lines(edit rng)
      1 => others.swap(at, other)
      2 => others[at] = lines[at].replace("o", "0")
      3 => others[at] = "#".repeat(lines[at].size)
      else => others[at] = "\n".repeat(lines[at].size)
    }

    size = max(text_of(lines).size, text_of(others).size)
    versions = [lines, others].map(it => text_of(it).pad_end(size, '\n'))
    question = Question { ..any_question(edit rng), block_bytes: BlockBytes(64 << rng.below(4)) }
    block_count = size.ceil_div(question.block_bytes)
    texts = List.filled(rng.between(1, 2 * block_count), versions[0])
      + List.filled_by(rng.between(1, block_count), _ => versions[Int(rng.chance(0.8))])
    expect_answer_to_one_text(texts, question)
  }
}

test "edits that would cancel out in a sum don't cause a panic either" with answer {
  texts = [["load", "load", "load"], ["moad", "joad", "moad"]].map(
    verbs => text_of(verbs.map(verb => "c0 {verb} 0x10 0x0".pad_end(63)))
  )
  question = Question { model: model_of("strict"), is_quiet: false, block_bytes: 256 }
  expect_answer_to_one_text(texts, question)
}
