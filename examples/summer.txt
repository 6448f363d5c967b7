// This conflicts with the breed's protection of the ears.
layer Summer
clip head: #5
