# Prints the trace of cores that each have one queue of buffered stores, with forwarding.
#   awk -v events=1000000 -v cores=8 -v addresses=4096 -f simulate.awk
# With -v value_format=0x%x the values are in hex. With -v slips=N, about N stores drain before the
# one ahead of them. With -v atomics=0.05, that share of the events are atomics, and with -v losses=N,
# about N of those miss the last store to their address.

function swap_first_two(queued, core,   head) {
  head = queued[core, first[core] % 8]
  queued[core, first[core] % 8] = queued[core, (first[core] + 1) % 8]
  queued[core, (first[core] + 1) % 8] = head
}

function drain(core,   address, value) {
  if (slips && last[core] - first[core] > 1 && rand() < 3 * slips / events) {
    swap_first_two(queued_address, core)
    swap_first_two(queued_value, core)
  }

  address = queued_address[core, first[core] % 8]
  value = queued_value[core, first[core] % 8]
  first[core]++
  write(address, value)
}

function write(address, value) {
  if (losses) before[address] = memory[address]
  memory[address] = value
  printf "order 0x%x " value_format "\n", address, value
}

function update(core, address, value,   old) {
  while (first[core] < last[core]) drain(core)
  old = losses && rand() < losses / (atomics * events) ? before[address] : memory[address]
  printf "c%d atomic 0x%x " value_format " " value_format "\n", core, address, old, value
  write(address, value)
}

function load(core, address,   i) {
  for (i = last[core] - 1; i >= first[core]; i--)
    if (queued_address[core, i % 8] == address) return queued_value[core, i % 8]
  return memory[address]
}

BEGIN {
  srand(1)
  if (!value_format) value_format = "%d"
  for (core = 0; core < cores; core++) first[core] = last[core] = 0
  for (event = 1; event <= events; event++) {
    core = int(rand() * cores)
    address = 8 * int(rand() * addresses)
    choice = rand()
    if (atomics && rand() < atomics) {
      update(core, address, event)
    } else if (choice < 0.02) {
      while (first[core] < last[core]) drain(core)
      printf "c%d fence\n", core
    } else if (choice < 0.4) {
      if (last[core] - first[core] == 8) drain(core)
      queued_address[core, last[core] % 8] = address
      queued_value[core, last[core] % 8] = event
      last[core]++
      printf "c%d store 0x%x " value_format "\n", core, address, event
    } else {
      printf "c%d load 0x%x " value_format "\n", core, address, load(core, address)
    }

    core = int(rand() * cores)
    if (first[core] < last[core] && rand() < 0.4) drain(core)
  }

  for (core = 0; core < cores; core++) while (first[core] < last[core]) drain(core)
}
