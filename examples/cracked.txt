// The longest guard is out of use, and the next is too short for the ears.
missing #E
