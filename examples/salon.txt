// The salon's guards, and its names for the parts of a dog.
guard #1: 1/2 in
guard #E: 1 in
guard #5: 6 mm
guard #10: 1.5 mm

region dog
region head, body, legs, tail in dog
region face, ears in head
region belly, left hip in body
region paws in legs
