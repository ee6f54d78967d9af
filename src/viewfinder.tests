type Move = step(east: i8, south: i8) | zoom_in | zoom_out

fn Viewfinder.make(edit self, move: Move) {
  match move {
    :step(east, south) => @move(east, south)
    :zoom_in => @zoom_in()
    :zoom_out => @zoom_out()
  }
}

fn Viewfinder.unmake(edit self, move: Move) {
  match move {
    :step(east, south) => @move(-Int(east), -Int(south))
    :zoom_in => @zoom_out()
    :zoom_out => @zoom_in()
  }
}

test "retracing a route leads back to its start" (x: Int, y: Int, route: List<Move>) {
  var finder = Viewfinder.new(Place.new(0, x, y))
  for move in route { finder.make(move) }
  for move in reverse route { finder.unmake(move) }
  expect finder.center == Place.new(0, x, y)
}

test "one step is worth two on the next level" (level: i8, x: Int, y: Int) {
  var coarse = Viewfinder.new(Place.new(level, x, y)), fine = Viewfinder.new(Place.new(level, x, y))
  coarse.zoom_out()
  coarse.move(1, -3)
  coarse.zoom_in()
  fine.move(2, -6)
  expect coarse.center == fine.center
}

test "the frame is centered, with an odd cell to the east or south" {
  var finder = Viewfinder.new(Place.new(2, 10, 20))
  finder.resize(4, 3)
  expect finder.frame() == Area { top_left: Place.new(2, 8, 19), width: 4, height: 3 }
}

test "a frame's size reads back" (size: FrameSize) { expect FrameSize.read("{size}") == size }
