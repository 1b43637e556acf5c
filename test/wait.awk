# Prints a valid trace in which some stores stay buffered to the end, while c0 works in a loop.
#   awk -v cores=64 -v depth=32 -f wait.awk
# Each of the cores after c0 is left with `depth` stores, at addresses that are drawn by the seed.
#
# The loop stores to two addresses and loads from three, which are `stride` apart. With -v own=1, c0
# has such a store too, at the next of those addresses. With -v polls=1, its last load misses one of
# the buffered stores, so the ordering has to bring the whole loop forward.

function park(core, address) {
  count++
  parked[count] = sprintf("0x%x 0x%x", address, count)
  printf "c%d store %s\n", core, parked[count]
}

BEGIN {
  srand(seed + 1)
  if (!stride) stride = 8
  for (core = 1; core < cores; core++)
    for (i = 0; i < depth; i++) park(core, polled = 4100 + 8 * int(rand() * 1000000))
  if (own) park(0, 3 * stride)

  for (value = 1; value <= 130000; value++) {
    access = sprintf("0x%x 0x%x", stride * (value % 2), value)
    printf "c0 store %s\norder %s\n", access, access
    if (rand() < 0.5) print "c0 load", access; else printf "c0 load 0x%x 0x0\n", 2 * stride
  }

  if (polls) printf "c0 load 0x%x 0x0\n", polled
  for (i = 1; i <= count; i++) print "order", parked[i]
}
