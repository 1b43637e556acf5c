// Works out what a replay has to say about a trace. Wherever it can't say, it fails with Unsuited,
// and the whole graph takes over. Nothing here prints, so that's never too late.
import ./excerpt
import ./input { Input }
import ./mending
import ./ordering { Piece }
import ./quoting
import ./replay { Replayed, Unsuited }
import ./report { Report }
import ./trace { NoAccesses }

pub type Conclusion =
  | broken(Report)
  | valid(access_count: Size)       // Only the verdict was wanted.
  | ordered(Replayed, List<Piece>)  // It's valid, and its ordering can be printed in these pieces.

pub fn conclude(take replayed: Replayed, input: Input, is_quiet: Bool) -> Conclusion {
  if replayed.access_count == 0 { fail NoAccesses {} }
  if is_quiet { for_verdict(replayed, input) } else { for_whole_answer(replayed, input) }
}

fn for_verdict(replayed: Replayed, input: Input) -> Conclusion {
  if not replayed.is_valid {
    found = judge_doubts(replayed, input)
    if not found.is_valid() { return :broken(found) }
    if not mending.is_valid(found.trace, input, replayed) { fail Unsuited {} }
  }

  :valid(replayed.access_count)
}

fn for_whole_answer(take replayed: Replayed, input: Input) -> Conclusion {
  // A replay prints an address as its own line spells it, which has to be as it was first spelled.
  if not replayed.has_one_style { fail Unsuited {} }
  if replayed.is_valid {
    pieces = ordering.plan(replayed.marks, input.size)
    return :ordered(replayed, pieces)
  }

  // Mending could show that a trace with doubts is valid, but wouldn't give its ordering.
  found = judge_doubts(replayed, input)
  if found.is_valid() { fail Unsuited {} }
  :broken(found)
}

// A cycle in the excerpt is one in the whole trace, but a lack of one has yet to be confirmed.
fn judge_doubts(replayed: Replayed, input: Input) -> Report {
  found = Report.of_excerpt(excerpt.around_doubts(input, replayed), replayed.model)
  if found.finding is :judged(:broken(edges))
      and not quoting.holds_in_whole(edges, found.trace, input, replayed, replayed.model) {
    panic("the excerpt's cycle doesn't hold in the whole trace")
  }

  found
}
