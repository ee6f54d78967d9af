// Reads a booklet back, so that tests can ask what it tells a quilter.
import html
import ./chart_reader { Printout, Shape }

// Returns each element with this tag, from just after the tag's name. None may hold another.
fn elements(source: Str, tag: Str) -> List<Text> {
  starts = source.split_text("<{tag}").list()[1..]
  starts.filter(rest => rest[0] is ' ' | '>').map(rest => {
    (inside, some(_)) = rest.cut_text("</{tag}>") else panic("a {tag} isn't closed")
    Text(inside)
  })
}

// Returns an element's text, without its pictures.
fn words_of(element: Str) -> Text {
  var words = "", is_picture = false
  for part in element.split('<') {
    (tag, some(after)) = part.cut('>') else panic("a tag isn't finished")
    if tag.starts_with("svg") or tag == "/svg" { is_picture = not is_picture }
    if not is_picture { words.add(html.unescape(after)) }
  }

  words.trim()
}

// A part of a booklet, such as a sheet or a row of a table.
pub data Passage { source: Text }

pub fn sheets_of(booklet: Str) -> List<Passage> { Passage { source: booklet }.all("section") }

pub fn Passage.all(self, tag: Str) -> List<Passage> {
  elements(@source, tag).map(source => Passage { source })
}

pub fn Passage.words(self) -> Text { words_of(@source) }

pub fn Passage.texts(self, tag: Str) -> List<Text> { @all(tag).map(part => part.words()) }

// Returns the cells of each row of a table, below its headings.
pub fn Passage.rows(self) -> List<List<Text>> {
  @all("tr").map(row => row.texts("td")).filter(cells => not cells.is_empty())
}

// Returns the letters and colors in each picture, as in "a #1f3a5f b #f3ead7".
pub fn Passage.swatches(self) -> List<Text> {
  @pictures().map(
    picture => picture.pieces.map(piece => "{letter_on(piece, picture)} {piece.fill}").join(" ")
  )
}

pub fn letter_on(piece: Shape, picture: Printout) -> Text {
  [letter] =
    picture.labels.filter(label => piece.holds(label.at)) else panic("a piece has one letter")
  expect letter.size >= 9.0
  letter.text
}

// Positions and sizes in these are in points.
pub fn Passage.pictures(self) -> List<Printout> {
  elements(@source, "svg").map(inside => {
    picture = Printout.read("<svg{inside}</svg>")
    expect inside.starts_with(" width=\"{picture.width}pt\" height=\"{picture.height}pt\"")
    picture
  })
}

// Returns the recipe and the options that lead back to a booklet.
pub fn way_back_to(booklet: Str) -> (Text, Text) {
  last = sheets_of(booklet).last() else panic("it has no sheets")
  [recipe, options] = last.texts("pre") else panic("it has no way back")
  (recipe, options)
}
