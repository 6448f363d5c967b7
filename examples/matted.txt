// A shave-down that spares the head, and leaves the scar a guard longer than usual.
layer Matted
reset dog
clip dog: #10
keep head
longer scar: 1
