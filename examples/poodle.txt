layer Poodle lamb cut
clip dog: #1
clip head, legs: #E
clip face, paws, belly: #10
leave tail
protect ears: 20 mm
