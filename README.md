# The Endless Quilt

A toy quilt for the terminal, in which every patch is made of smaller patches forever.
