// These compare what's printed with the plain judge, so they cover the reading and the wording too.
import random
import ./plain { Promise, Run }
import ./samples

// Returns the headline, and the lines after it.
fn printed(run: Run, promise: Promise) -> (Text, List<Text>) {
  report =
    Report.new(samples.read(run.text()), samples.model_of(promise.model_text(), promise.forwards))
  var details = List<u8>()
  report.write_details(piece => details.extend(piece))
  text = details.utf8_lossy()
  (report.headline(), text.lines().map(line => "{line}"))
}

// Finds the step that a printed line quotes.
fn step_at(line: Str, run: Run) -> Int {
  text = run.text()
  for step, source in text.lines() {
    if line == "line {step + 1}: {source}" { return step }
  }

  panic("the line isn't in the trace")
}

test "a printed ordering explains the run, and a printed cycle cites a true rule for each edge" (
  seed: u32,
) {
  var rng = random.new(seed)
  for _ in 0..60 {
    run = plain.random_run(edit rng)
    promise = plain.random_promise(edit rng)
    (headline, lines) = printed(run, promise)
    if run.is_permitted(promise) {
      expect headline.starts_with("valid: ")
      expect run.is_explained_by(promise, lines.map(line => step_at(line, run)))
      continue
    }

    size = run.shortest_cycle_size(promise) else panic("a run that isn't permitted has a cycle")
    expect headline == "broken: {size} accesses form a cycle" and lines.size == 2 * size
    for i in 0..lines.size by 2 {
      from = step_at(lines[i], run)
      to = step_at(lines[(i + 2) % lines.size], run)
      rules = run.rules_between(promise, from, to)
      expect rules.any(rule => lines[i + 1].starts_with("  before line {to + 1} by {rule}: "))
    }
  }
}

test "just the loads of values that nobody wrote are listed" (seed: u32) {
  var rng = random.new(seed)
  for _ in 0..20 {
    var run = plain.random_run(edit rng), unwritten = List<Int>()
    for i, edit step in run.steps {
      if step.op is not :load { continue }

      // This may be the initial contents, or a value that was stored here, elsewhere or nowhere.
      step.value = rng.below(13)
      if step.value != 0 and not run.orders[step.address].has(step.value) { unwritten.push(i) }
    }

    (headline, lines) = printed(run, plain.random_promise(edit rng))
    expect headline.ends_with("nobody wrote") == not unwritten.is_empty()
    if not unwritten.is_empty() { expect lines.map(line => step_at(line, run)) == unwritten }
  }
}
