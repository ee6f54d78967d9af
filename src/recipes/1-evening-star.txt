name Evening Star
fabric a #1f3a5f Indigo
fabric b #f3ead7 Muslin
fabric c #e8a93a Cheddar
square a = a'/c' c'\a' a'\c' c'/a'
triangle a = a3 a' a
square b = b'\a b'/a a/b' a\b'
triangle b = c\b b' b
square c = c\b c/b b/c b\c
triangle c = c' a' c'
