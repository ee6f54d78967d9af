import ./notation

test "an invented quilt has stars, uses every fabric, and stays lively when you zoom" {
  set_time_limit(120s)
  invented = recipe(each(0, 1, 2, 3, 4, 5, 999_999, 4_294_967_295))
  seen = critic.review(invented)
  expect seen.kinds_of_star >= 3 and seen.scarcest_fabric >= 5 and seen.dead_ends == 0
  expect notation.parse(notation.write(invented)) == invented
}

test "a seed repeats its recipe, and another gives another" {
  expect recipe(1) == recipe(1) and recipe(1).rules != recipe(2).rules
}
