// These compare what's printed with the plain judge, so they cover the reading and the wording too.
import random
import ./plain { Promise, Run }
import ./samples

// Returns the headline, and the lines after it.
fn printed(run: Run, promise: Promise, until: LineNumber? = none) -> (Text, List<Text>) {
  model = samples.model_of(promise.model_text(), promise.forwards)
  report = Report.new(samples.read(run.text()), model, until)
  var details = List<u8>()
  report.write_details(piece => details.extend(piece))
  text = details.utf8_lossy()
  (report.headline(), text.lines().map(line => "{line}"))
}

// Finds the step that a printed line quotes.
fn step_at(line: Str, run: Run) -> Int {
  text = run.text()
  for step, source in text.lines() {
    if line == "line {step + 1}: {source}" { return step }
  }

  panic("the line isn't in the trace")
}

fn expect_right_answer(run: Run, promise: Promise) {
  (headline, lines) = printed(run, promise)
  if run.is_permitted(promise) {
    expect headline.starts_with("valid: ")
    expect run.is_explained_by(promise, lines.map(line => step_at(line, run)))
    return
  }

  expect_shortest_cycle(headline, lines, run, promise)
}

fn expect_shortest_cycle(headline: Str, lines: [Text], run: Run, promise: Promise) {
  size = run.shortest_cycle_size(promise) else panic("a run that isn't permitted has a cycle")
  subject = if size == 1 { "1 access forms" } else { "{size} accesses form" }
  expect headline == "broken: {subject} a cycle" and lines.size == 2 * size
  for i in 0..lines.size by 2 {
    from = step_at(lines[i], run)
    to = step_at(lines[(i + 2) % lines.size], run)
    rules = run.rules_between(promise, from, to)
    expect rules.size > 0 and lines[i + 1] == "  before line {to + 1} by {rules[0]}"
  }
}

test "a printed ordering explains the run, and a printed cycle cites the first true rule for each edge" (
  seed: u32,
) {
  has_atomics = each(false, true)
  var rng = random.new(seed)
  for _ in 0..60 {
    run = plain.random_run(edit rng, has_atomics)
    promise = plain.random_promise(edit rng)
    expect_right_answer(run, promise)
  }
}

test "just the loads of values that nobody wrote are listed" (seed: u32) {
  has_atomics = each(false, true)
  var rng = random.new(seed)
  for _ in 0..20 {
    var run = plain.random_run(edit rng, has_atomics)

    // A value may be the initial contents, or one that was stored here, elsewhere or nowhere.
    strays = List.filled_by(13, value => value)
    run.spoil_loads(edit rng, load_chance: 1.0, atomic_chance: 1.0, strays: strays)
    unwritten = run.unexplained_loads()
    (headline, lines) = printed(run, plain.random_promise(edit rng))
    expect headline.ends_with("nobody wrote") == not unwritten.is_empty()
    if not unwritten.is_empty() { expect lines.map(line => step_at(line, run)) == unwritten }
  }
}

test "an atomic whose OLD isn't the value just before its NEW is broken in every model" (
  seed: u32,
) {
  var rng = random.new(seed)
  for _ in 0..20 {
    var run = plain.random_run(edit rng, true)
    run.spoil_loads(edit rng, atomic_chance: 0.5)
    if run == run.with_right_atomics() { continue }
    promise = plain.random_promise(edit rng)
    expect not run.is_permitted(promise)
    expect_right_answer(run, promise)
  }
}

fn expect_right_answer_up_to(line: LineNumber, run: Run, promise: Promise) {
  part = run.up_to(line)
  unwritten = run.unexplained_loads().filter(step => step < line)
  is_broken = not unwritten.is_empty() or part.shortest_cycle_size(promise) is not none
  (headline, lines) = printed(run, promise, line) catch TooSoon(reason) {
    expect not is_broken
    match reason {
      :before_any_access => expect part.accesses().is_empty()
      :before_store(load_line, store_line) => {
        expect part.unexplained_loads().first() == Int(load_line) - 1 and store_line > line
        (load, store) = (run.steps[load_line - 1], run.steps[store_line - 1])
        expect store.stores() and store.address == load.address and load.loaded() == store.value
      }
    }

    return
  }

  if not unwritten.is_empty() {
    expect headline.ends_with("nobody wrote")
      and lines.map(text => step_at(text, part)) == unwritten
  } else if is_broken {
    expect_shortest_cycle(headline, lines, part, promise)
  } else {
    expect lines.size > 0
    expect headline.starts_with("valid up to line {line}: an ordering of {lines.size} access")
    order = lines.map(text => step_at(text, part))
    expect part.without_missing_stores().is_explained_by(promise, order)
  }
}

test "up to any line, the answer is about just the steps so far, whatever goes wrong later" (
  seed: u32,
) {
  has_atomics = each(false, true)
  var rng = random.new(seed)
  for _ in 0..10 {
    var run = plain.random_run(edit rng, has_atomics)
    run.spoil_loads(edit rng, load_chance: 0.1, atomic_chance: 0.1, strays: [99])
    promise = plain.random_promise(edit rng)
    for line in 1..=run.steps.size + 1 { expect_right_answer_up_to(LineNumber(line), run, promise) }
  }
}
