// Saves files without ever replacing one.
import io

// Saves a file in the working folder under the first name that's free, and returns that name.
pub fn save_as_new(extension: Str, contents: Str) -> Text {
  claim never uses files except [io.save_new, io.exists]

  var number = 0
  loop {
    number += 1
    name = "quilt-{number}.{extension}"
    if io.exists("./{name}") { continue }

    // Another run may have just taken the name.
    io.save_new("./{name}", contents) catch io.Error { reason: :exists, .. } { continue }
    return name
  }
}
