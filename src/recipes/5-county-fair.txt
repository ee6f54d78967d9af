name County Fair
fabric a #1f3a5f Indigo
fabric b #f3ead7 Muslin
fabric c #c0452e Madder
fabric d #e8a93a Cheddar
square a = d2 d3 d1 d
triangle a = a1 a' a'
square b = d'\d d'/d d/d' d\d'
triangle b = a'\b c c'
square c = c/c c\c c\c c/c
triangle c = b/c d d'
square d = d'/b b\d' d'\b b/d'
triangle d = d' d' d
