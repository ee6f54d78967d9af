// Keys for tests to draw from. view.tests makes routes from those with `is_on_routes`, which open
// no sheet. keyboard.tests types those with `is_timed` at any pace, so they can't include [, which
// begins one key with an Esc just before it.
pub table Press  | key: Str                   | is_on_routes: Bool | is_timed: Bool {
  east           | "l"                        | true               | true
  north          | "\x1b[A"                   | false              | true
  far_north      | "K"                        | true               | false
  zoom_in        | "+"                        | true               | true
  zoom_out       | "-"                        | true               | false
  larger         | "]"                        | true               | true
  smaller        | "["                        | true               | false
  home           | "o"                        | true               | false
  wider          | "w"                        | true               | true
  shorter        | "T"                        | true               | false
  find           | "f"                        | true               | true
  back           | "b"                        | true               | true
  next           | "n"                        | true               | true
  previous       | "p"                        | true               | false
  chart          | "s"                        | false              | true
  booklet        | "m"                        | false              | true
  open_and_close | "?\x1b"                    | false              | true
  recipe         | "r"                        | false              | true
  escape         | "\x1b"                     | false              | true
  paste          | "\x1b[200~f\x03l\x1b[201~" | false              | true
}
