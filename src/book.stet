// The recipes that come with the program.
import ./notation
import ./recipe { Recipe }

const pages = embed "recipes/"

pub fn recipes() -> List<Recipe> {
  pages.map(((name, bytes)) => {
    notation.parse(bytes.utf8_lossy()) catch _ { panic("the recipe in {name} has a mistake") }
  })
}

test "every recipe in the book can be read" { expect recipes().size == pages.size }
