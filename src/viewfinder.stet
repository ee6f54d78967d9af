// Where the user is in the quilt.
import ./patch { Corner }
import ./place { Place }

// The view is centered on the top left corner of `center`. `way_back` has the quarters that zooming
// out has left, so that zooming in again returns to the very same place.
pub type Viewfinder { pub readonly center: Place, way_back: List<Corner> = [] }

pub fn Viewfinder.new(take center: Place) -> Viewfinder { Viewfinder { center } }

pub fn Viewfinder.move(edit self, east: Int, south: Int) { @center = @center.moved(east, south) }

pub fn Viewfinder.zoom_in(edit self) { @center = @center.child(@way_back.pop() else :top_left) }

pub fn Viewfinder.zoom_out(edit self) {
  (parent, quarter) = @center.parent()
  @center = parent
  @way_back.push(quarter)
}
