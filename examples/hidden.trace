# c1 goes back to an older value. The garbage that c2 loads later hides that.
c0 store x 1
c1 load x 1
c0 store x 2
c1 load x 2
c1 load x 1
order x 1 2
c2 load y 9
