# c0 writes some data, and then raises a flag. c1 sees the flag, but not the data.
c0 store data 42
c0 fence store-store
c0 store flag 1
c1 load flag 1
c1 load data 0
