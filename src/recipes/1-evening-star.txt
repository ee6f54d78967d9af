name Evening Star
fabric a #1f3a5f Indigo
fabric b #f3ead7 Muslin
fabric c #c0452e Madder
square a = b/a a\b b\a a/b
triangle a = a a c
square b = b/c c\b b\c c/b
triangle b = b b a
square c = a\c a/c c/a c\a
triangle c = c/b c c
