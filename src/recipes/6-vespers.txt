name Vespers
fabric a #3d1f47 Plum
fabric b #f9e3a8 Candle
fabric c #c4407e Fuchsia
fabric d #2c8f9b Teal
square a = b'/a' a'\b' b'\a' a'/b'
triangle a = a'/c' c' c
square b = a'3 a2 a a'1
triangle b = b'\d' b b'
square c = b' b'1 b'3 b'2
triangle c = c'1 b' b
square d = d/c d d2 c/d
triangle d = c1 b b'
