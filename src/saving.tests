// Each of these tests is run for charts and for booklets, through their own `save`.
import file_details
import system { FakeDisk }
import tasks
import ./booklet
import ./chart
import ./measures { SquareSize }
import ./samples { any_quilt, framed }

with Fs, Disk, FileInfo, FileControl = FakeDisk.new()

table Kind | extension: Str {
  chart    | "svg"
  booklet  | "html"
}

fn Kind.file(self, number: Int) -> Text { "quilt-{number}.{@extension}" }

// Each seed has its own quilt and size of square.
fn Kind.save(self, seed: Int) -> Text {
  match self {
    :chart => chart.save(any_quilt(seed), framed(2, 2))
    :booklet => booklet.save(any_quilt(seed), framed(2, 2), SquareSize { quarters: 4 * seed })
  }
}

fn Kind.contents(self, seed: Int) -> Text {
  match self {
    :chart => chart.draw(any_quilt(seed), framed(2, 2))
    :booklet => booklet.write(any_quilt(seed), framed(2, 2), SquareSize { quarters: 4 * seed })
  }
}

fn contents_of(name: Str) -> Text { io.read_text("./{name}") }

test "saving takes the first name that's free, whatever there is of the other kind" {
  (kind, other) = each((Kind.chart, Kind.booklet), (Kind.booklet, Kind.chart))
  io.save("./{other.file(1)}", "the other kind")
  io.save("./{kind.file(2)}", "mine")
  expect kind.save(3) == kind.file(1)
  expect kind.save(1) == kind.file(3)
  expect contents_of(other.file(1)) == "the other kind" and contents_of(kind.file(2)) == "mine"
  expect contents_of(kind.file(3)) == kind.contents(1)
}

test "a folder or a broken link keeps its name" {
  kind = each(Kind.all)
  io.make_folders("./{kind.file(1)}")
  file_details.make_symlink("gone", "./{kind.file(2)}")
  expect kind.save(1) == kind.file(3) and not io.exists("gone")
}

test "members who save at once keep their own files, in whatever order they go" {
  kind = each(Kind.all)
  simulate(only: [], () => {
    names = tasks.map([1, 2, 3], seed => kind.save(seed))
    expect names.sorted() == [1, 2, 3].map(number => kind.file(number))
    for i, name in names { expect contents_of(name) == kind.contents(i + 1) }
  })
}

test "if the disk or the power fails, earlier files are kept, and none is left half saved" {
  kind = each(Kind.all)
  io.save("./{kind.file(1)}", "mine")
  var is_saved = false
  simulate(() => {
    _ = kind.save(1) catch _ { return }
    is_saved = true
  })

  Disk.restart(each(0..4))
  expect contents_of(kind.file(1)) == "mine"
  if is_saved or io.exists("./{kind.file(2)}") {
    expect contents_of(kind.file(2)) == kind.contents(1)
  }
}
