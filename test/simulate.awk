# Prints the trace of cores that each have one queue of buffered stores, with forwarding.
#   awk -v events=1000000 -v cores=8 -v addresses=4096 -f simulate.awk

function drain(core,   address, value) {
  address = queued_address[core, first[core] % 8]
  value = queued_value[core, first[core] % 8]
  first[core]++
  memory[address] = value
  printf "order 0x%x %d\n", address, value
}

function load(core, address,   i) {
  for (i = last[core] - 1; i >= first[core]; i--)
    if (queued_address[core, i % 8] == address) return queued_value[core, i % 8]
  return memory[address]
}

BEGIN {
  srand(1)
  for (core = 0; core < cores; core++) first[core] = last[core] = 0
  for (event = 1; event <= events; event++) {
    core = int(rand() * cores)
    address = 8 * int(rand() * addresses)
    choice = rand()
    if (choice < 0.02) {
      while (first[core] < last[core]) drain(core)
      printf "c%d fence\n", core
    } else if (choice < 0.4) {
      if (last[core] - first[core] == 8) drain(core)
      queued_address[core, last[core] % 8] = address
      queued_value[core, last[core] % 8] = event
      last[core]++
      printf "c%d store 0x%x %d\n", core, address, event
    } else {
      printf "c%d load 0x%x %d\n", core, address, load(core, address)
    }

    core = int(rand() * cores)
    if (first[core] < last[core] && rand() < 0.4) drain(core)
  }

  for (core = 0; core < cores; core++) while (first[core] < last[core]) drain(core)
}
