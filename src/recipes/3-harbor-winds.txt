name Harbor Winds
fabric a #14284b Navy
fabric b #f5f1e6 Sailcloth
fabric c #4fa8a8 Sea Glass
fabric d #ef7b5b Coral
square a = a/b b\a a\b b/a
triangle a = a'\c c' a
square b = d'/b' b'\d' d'\b' b'/d'
triangle b = b'/b' b a'
square c = a'\c d/c c/d c\a'
triangle c = d' d d'
square d = a a1 a3 a2
triangle d = d3 d' d
