// Where the user is in the quilt, and what they have framed.
import ./measures { FinishedSize, SquareSize }
import ./patch { Corner }
import ./place { Area, Outline, Place, is_same_place }

const max_side = 500

// How many squares a frame has across or down.
type FrameSide = Int where 1 <= it <= max_side

pub data FrameSize { width: FrameSide, height: FrameSide }

pub fn FrameSize.finished(self, square: SquareSize) -> FinishedSize {
  FinishedSize.new(@width, @height, square)
}

// A frame's size is written as WxH.
pub FrameSize is Shown {
  fn text(self) -> Text { "{@width}x{@height}" }
}

pub FrameSize is FromText {
  misfit = "must be WxH, with whole numbers from 1 to {max_side}, as in 30x36"

  fn read(text: Str) -> FrameSize? {
    [width, height] = text.split('x').list() else return none
    FrameSize {
      width: try FrameSide.of(try width.parse_digits(10)),
      height: try FrameSide.of(try height.parse_digits(10)),
    }
  }
}

// The view is centered on the top left corner of `center`. `zoomed_from` has the quarters that
// zooming out has left, so that zooming in again returns to the very same place.
pub type Viewfinder {
  pub readonly center: Place,
  pub readonly size: FrameSize = FrameSize { width: 8, height: 8 },
  zoomed_from: List<Corner> = [],
}

pub fn Viewfinder.new(take center: Place) -> Viewfinder { Viewfinder { center } }

pub fn Viewfinder.frame(self) -> Area {
  claim is_same_place(result.center(), @center)
  claim result.width == @size.width and result.height == @size.height

  (width, height) = (@size.width, @size.height)
  Area { top_left: @center.moved(-(width / 2), -(height / 2)), width, height }
}

// Where the frame lies, worked out from the address and not by `frame`.
pub spec fn Viewfinder.outline(self) -> Outline {
  Outline {
    left: @center.x.value() - @size.width / 2,
    top: @center.y.value() - @size.height / 2,
    width: @size.width,
    height: @size.height,
  }
}

// Returns the options that open the program with this frame.
pub fn Viewfinder.options(self) -> Text { "--frame={@size} --at={@center}" }

// Moves the view so that this area is framed.
pub fn Viewfinder.reframe(edit self, area: Area) {
  proved require area.width <= max_side and area.height <= max_side

  claim is_same_place(@frame().top_left, area.top_left)
  claim @frame().width == area.width and @frame().height == area.height

  @go_to(area.center())
  @size = FrameSize { width: area.width, height: area.height }
}

// Each side stops at the largest that's allowed. Does nothing if the frame would be empty.
pub fn Viewfinder.resize(edit self, width: Int, height: Int) {
  if width >= 1 and height >= 1 {
    @size = FrameSize { width: min(width, max_side), height: min(height, max_side) }
  }
}

pub fn Viewfinder.go_to(edit self, take center: Place) { (@center, @zoomed_from) = (center, []) }

pub fn Viewfinder.move(edit self, east: Int, south: Int) { @center = @center.moved(east, south) }

pub fn Viewfinder.zoom_in(edit self) { @center = @center.child(@zoomed_from.pop() else :top_left) }

pub fn Viewfinder.zoom_out(edit self) {
  (parent, quarter) = @center.parent()
  @center = parent
  @zoomed_from.push(quarter)
}

// A zoom goes to a quarter of the user's place, or to the place that it's a quarter of. Zooming out
// and back in, or in and back out, loses nothing.
pub fn zooming_is_undone(finder: Viewfinder) -> ProofOnly<Bool> {
  claim result

  var out_first = finder, in_first = finder
  out_first.zoom_out()
  spec coarser = out_first.center
  out_first.zoom_in()
  in_first.zoom_in()
  spec finer = in_first.center
  in_first.zoom_out()
  proof_only(
    is_same_place(out_first.center, finder.center)
      and is_same_place(in_first.center, finder.center)
      and is_same_place(coarser, finder.center.parent().0)
      and is_same_place(finer.parent().0, finder.center)
      and out_first.zoomed_from == finder.zoomed_from
  )
}
