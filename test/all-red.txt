fabric a #ff0000 Red
square a = a a a a
triangle a = a a a
