# The lock is free while it holds an even value. Each value is used just once.
c0 atomic lock 0 1
order lock 1
c1 load lock 1  # A compare-and-swap that failed.
c0 store data 7
c0 store lock 2
order lock 2
c1 atomic lock 2 3
order lock 3
c1 load data 7
