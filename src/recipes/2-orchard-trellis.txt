name Orchard Trellis
fabric a #24503a Pine
fabric b #f7eed2 Cream
fabric c #c93a3a Apple
fabric d #a9bd58 Pear
square a = a'/d' d'\a' a'\d' d'/a'
triangle a = a' b' a
square b = b'/c' c'\b' b'\c' c'/b'
triangle b = b2 b' b
square c = a' a'1 a'3 a'2
triangle c = a c' c
square d = d/c' c'\d d\c' c'/d
triangle d = d'2 b' b
