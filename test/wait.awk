# Prints a valid trace in which some stores stay buffered to the end, while c0 works in a loop.
#   awk -v cores=64 -v depth=32 -f wait.awk
# Each of the cores after c0 is left with `depth` stores, at addresses that are drawn by the seed.

BEGIN {
  srand(seed + 1)
  for (core = 1; core < cores; core++) {
    for (i = 0; i < depth; i++) {
      parked[++count] = sprintf("0x%x 0x%x", 4096 + 8 * int(rand() * 1000000), count)
      printf "c%d store %s\n", core, parked[count]
    }
  }

  for (value = 1; value <= 130000; value++) {
    access = sprintf("0x%x 0x%x", 8 * (value % 2), value)
    printf "c0 store %s\norder %s\nc0 load %s\n", access, access, access
  }

  for (i = 1; i <= count; i++) print "order", parked[i]
}
