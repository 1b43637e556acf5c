# Checks a printed ordering against its trace under the queued model, in one pass over each.
#   awk -f check_ordering.awk ORDERING TRACE

function fail(why) { print FILENAME ":" FNR ": " why; failed = 1; exit 1 }

# Play the ordering, and note when each line took effect and what memory held just before.
NR == FNR {
  if (FNR == 1) next
  line = $2 + 0
  time[line] = FNR
  held[line] = memory[$5] + 0
  if ($4 != "load") { memory[$5] = $NF; overwrote[$NF] = held[line] }
  listed++
  next
}

$1 == "order" {
  if (overwrote[$3] != newest[$2] + 0) fail("the stores are out of order")
  newest[$2] = $3
  next
}

$2 == "fence" { if (stored[$1] > floor[$1]) floor[$1] = stored[$1]; next }

{
  accesses++
  now = time[FNR] + 0
  if (now <= floor[$1] + 0) fail("this is missing, or passed a load or a fence")
  if ($2 == "store") {
    if (now < stored[$1]) fail("this passed a store")
    stored[$1] = own_time[$1 $3] = now
    own_value[$1 $3] = $4
  } else if ($2 == "atomic") {
    if (now < stored[$1]) fail("this passed a store")
    if ($4 != held[FNR]) fail("this would return another value")
    floor[$1] = now
  } else {
    floor[$1] = now
    if ($4 != (own_time[$1 $3] > now ? own_value[$1 $3] : held[FNR])) fail("this would load another value")
  }
}

END { if (!failed && (accesses == 0 || accesses != listed)) fail("the counts differ") }
