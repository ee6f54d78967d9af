import crc
import ./notation

test "an invented quilt has stars, uses every fabric, and stays lively when you zoom" {
  set_time_limit(120s)
  invented = recipe(each(0, 1, 2, 3, 4, 5, 999_999, 4_294_967_295))
  seen = critic.review(invented)
  expect seen.kinds_of_star >= 3 and seen.scarcest_fabric >= 5 and seen.dead_ends == 0
  expect notation.parse(notation.write(invented)) == invented
}

test "a seed repeats its recipe, and another gives another" {
  expect recipe(1) == recipe(1) and recipe(1).rules != recipe(2).rules
}

// Nothing saves an invented recipe but its number, so any change to what a number gives loses
// someone's quilt. That includes a change to the critic, the palettes or the order of the draws.
test "a number still gives the recipe that it always has" {
  set_time_limit(120s)
  expect tries == 400  // One more or fewer would change too few numbers for a sample to show.
  expect notation.write(recipe(7)) == """
    name First Frost No. 7
    fabric a #1b2550 Midnight
    fabric b #f6f8fb Snow
    fabric c #6f9bdc Cornflower
    square a = c3 c c2 c1
    triangle a = a' a a'
    square b = c2 c3 c1 c
    triangle b = a/c' c' c
    square c = b'\\a b'/a a/b' a\\b'
    triangle c = b\\c c' c

    """
}

// These have all four fabrics of each palette, and the largest numbers for i and for --invent.
test "a number from each palette still gives its recipe" {
  set_time_limit(120s)
  (seed, name, checksum) = each(
    (0, "Harvest No. 0", 0x0c0fc520),
    (1, "First Frost No. 1", 0xed2544f5),
    (2, "Homestead No. 2", 0x29c749be),
    (4, "Orchard No. 4", 0x9919fa40),
    (6, "Rose Garden No. 6", 0x2842f97e),
    (13, "Harbor No. 13", 0x188a90f0),
    (47, "Vespers No. 47", 0xecad71f9),
    (48, "Lantern No. 48", 0xd9885665),
    (999_999, "Orchard No. 999999", 0x8253109a),
    (4_294_967_295, "Orchard No. 4294967295", 0xae7f80fd),
  )
  invented = recipe(u32(seed))
  expect invented.name == name and Int(crc.crc32(0, notation.write(invented))) == checksum
}
