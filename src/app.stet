// The state of the interface, and what the user can do to it.
import ./chart
import ./paint { Scale }
import ./place { Place }
import ./quilt { Quilt }
import ./recipe { Recipe }
import ./viewfinder { Viewfinder }

// The middle of a cell of the spine that's 16 cells wide, where a recipe's symmetry shows best.
pub const home = Place.new(0, 3, 3)

pub data App {
  // Every recipe that the user can turn to. It's never empty.
  recipes: List<Recipe>,
  page: Size = 0,
  quilt: Quilt,
  finder: Viewfinder,
  scale: Scale = 2,
  shows_frame: Bool = true,
  // What the last key did, if the picture doesn't show it.
  notice: Text = "",
}

pub fn App.new(take recipes: List<Recipe>, take center: Place) -> App {
  App { quilt: Quilt.new(recipes[0]), recipes, finder: Viewfinder.new(center) }
}

pub fn App.go_home(edit self) { @finder.go_to(home) }

// The address stays the same, so turning back shows the same view.
pub fn App.turn_page(edit self, pages: Int) {
  @page = (@page + pages).floor_mod(@recipes.size)
  @quilt = Quilt.new(@recipes[@page])
}

pub fn App.resize_frame(edit self, width: Int, height: Int) {
  @finder.resize(width, height)
  @shows_frame = true
}

pub fn App.change_scale(edit self, change: Int) {
  if Scale.of(@scale + change) is some(scale) { @scale = scale }
}

pub fn App.save_chart(edit self) {
  name = chart.save(@quilt, @finder) catch e {
    @notice = "The chart wasn't saved: {e}"
    return
  }

  @notice = "Saved the chart as {name}."
}
