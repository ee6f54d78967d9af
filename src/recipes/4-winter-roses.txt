name Winter Roses
fabric a #1b2550 Midnight
fabric b #f6f8fb Snow
fabric c #6f9bdc Cornflower
fabric d #b02e52 Berry
square a = d'\a' a/d d/a a'\d'
triangle a = b/b c' b'
square b = b/c c\b b\c c/b
triangle b = b'2 b b'
square c = c'\d' c'/d' d'/c' d'\c'
triangle c = a'2 c b'
square d = b'\b d'\d d\d' b\b'
triangle d = a'\d' d' d
