// The state of the interface, and what the user can do to it.
import ./booklet
import ./chart
import ./copies { Sighting, distance_between }
import ./invent
import ./measures { FinishedSize, SquareSize }
import ./place { Area, Place, are_apart }
import ./quilt { Quilt }
import ./recipe { Recipe }
import ./viewfinder { Viewfinder }
import ./patch { Fabric }

// A recipe that the user can turn to, and where they left it if they've been there.
pub data Page { recipe: Recipe, bookmark: Viewfinder? = none }

// How many rows of the terminal a cell takes.
type ChosenScale = Int where 1 <= it <= 8

// Something to read, shown over the quilt.
pub type Sheet = keys | recipe

pub data App {
  pages: List<Page>,
  page: Size = 0,
  quilt: Quilt,
  finder: Viewfinder,
  scale: ChosenScale = 2,
  square: SquareSize = SquareSize {},
  // For a moment after a zoom, the coarser of the two levels is shown here at twice the size, so
  // that the user sees the patches grow and then divide, or merge and then shrink.
  glimpse: Place? = none,
  shows_frame: Bool = true,
  sheet: Sheet? = none,
  // Where the user was before each copy that they've been shown, and the latest of those copies.
  trail: List<Viewfinder> = [],
  last_copy: Area? = none,
  // What the last key did, or that the quilt is blank, since the picture doesn't show it.
  notice: Text = "",
}

// Opens the first recipe, at its home unless `start` says where.
pub fn App.new(recipes: [Recipe], start: Place? = none) -> App {
  claim (not result.notice.is_empty()) == is_unexpectedly_blank(result.quilt)

  quilt = Quilt.new(recipes[0])
  finder = Viewfinder.new(start else quilt.home())
  App { pages: recipes.map(recipe => Page { recipe }), quilt, finder, notice: blank_notice(quilt) }
}

spec fn is_unexpectedly_blank(quilt: Quilt) -> Bool {
  quilt.recipe.cloths.size > 1 and any fabric: Fabric { quilt.is_all(fabric) }
}

// This is empty for most quilts. A recipe with one fabric is plainly meant to be blank.
fn blank_notice(quilt: Quilt) -> Text {
  claim (not result.is_empty()) == is_unexpectedly_blank(quilt)

  if quilt.recipe.cloths.size == 1 { return "" }
  fabric = quilt.blank_fabric() else return ""
  "This recipe makes a blank quilt. It's all {quilt.recipe.cloth(fabric).name}."
}

pub fn App.zoom_in(edit self) {
  @glimpse = @finder.center
  @finder.zoom_in()
}

pub fn App.zoom_out(edit self) {
  @finder.zoom_out()
  @glimpse = @finder.center
}

// Clears what was only meant to last until the next key.
pub fn App.begin_key(edit self) { (@notice, @glimpse) = ("", none) }

pub fn App.go_home(edit self) { @finder.go_to(@quilt.home()) }

pub fn App.turn_page(edit self, count: Int) {
  claim (not @notice.is_empty()) == is_unexpectedly_blank(@quilt)

  @pages[@page].bookmark = @finder
  @page = (@page + count).floor_mod(@pages.size)
  @quilt = Quilt.new(@pages[@page].recipe)
  if @pages[@page].bookmark is some(finder) { @finder = finder } else { @go_home() }
  @trail.clear()
  @notice = blank_notice(@quilt)
}

pub fn App.invent(edit self, seed: u32) {
  @pages.push(Page { recipe: invent.recipe(seed) })
  @turn_page(@pages.size - 1 - @page)
}

pub fn App.resize_frame(edit self, width: Int, height: Int) {
  @finder.resize(width, height)
  @shows_frame = true
}

pub fn App.change_scale(edit self, change: Int) {
  if ChosenScale.of(@scale + change) is some(scale) { @scale = scale }
}

pub fn App.change_square(edit self, quarters: Int) {
  @square.change(quarters)
  @notice = "Each square finishes at {measures.written(@square.side())} in."
}

pub fn App.finished_size(self) -> FinishedSize { @finder.size.finished(@square) }

// Asking again goes on to a copy that the user hasn't seen, instead of back to the first.
pub fn App.find_copy(edit self) {
  // The user either stays put, or ends up framing a copy that's somewhere else.
  claim identical(@quilt, old @quilt)
  claim identical(@finder, old @finder)
    or copies.is_another_copy(@quilt, (old @finder).frame(), @finder.frame())

  // If the frame is still on the latest copy, the next one overlaps none that came before.
  claim if not identical(@finder, old @finder) and old @last_copy == some((old @finder).frame()) {
    every earlier in old @trail { are_apart(earlier.outline(), @finder.outline()) }
  }

  // The user ends up at least as near as each copy in reach, unless that overlaps an earlier one.
  spec start = (old @finder).frame()
  claim every other: Area {
    was_seen = old @last_copy == some(start)
      and any earlier in old @trail { not are_apart(earlier.outline(), other.outline()) }
    if copies.is_new_copy_in_reach(@quilt, start, [], other) and not was_seen {
      not identical(@finder, old @finder)
        and distance_between(start.outline(), @finder.outline())
          <= distance_between(start.outline(), other.outline())
    }
  }

  frame = @finder.frame()
  if @last_copy != some(frame) { @trail.clear() }
  seen = List.filled_by(@trail.size, i => @trail[i].frame())
  found = copies.find(@quilt, frame, seen) else {
    @notice = "There's no {if @trail.is_empty() { "copy" } else { "new copy" }} within {copies.reach} squares."
    return
  }

  @trail.push(@finder)
  @finder.reframe(found.area)
  proof copies.same_area_same_copy(@quilt, frame, found, @finder.frame())
  prove @finder.outline() == found.area.outline()
  @last_copy = found.area
  @shows_frame = true
  @notice = "Copy {@trail.size} is {directions(found)}. Press b to go back."
}

fn directions(found: Sighting) -> Text {
  var legs = List<Text>()
  if found.east != 0 {
    legs.push("{found.east.abs()} {if found.east > 0 { "east" } else { "west" }}")
  }

  if found.south != 0 {
    legs.push("{found.south.abs()} {if found.south > 0 { "south" } else { "north" }}")
  }

  legs.join(" and ") + ["", ", turned right", ", turned halfway", ", turned left"][found.turns]
}

pub fn App.go_back(edit self) {
  earlier = @trail.pop() else return @notice.add("There's no earlier copy to go back to.")
  @last_copy = earlier.frame()
  @finder = earlier
}

pub fn App.save_chart(edit self) {
  name = chart.save(@quilt, @finder) catch e {
    @notice = "The chart wasn't saved: {e}"
    return
  }

  @notice = "Saved the chart as {name}."
}

pub fn App.save_booklet(edit self) {
  size = @finished_size()
  if not booklet.has_room_for(size) {
    @notice = "That's {size}, and a booklet stops at {booklet.max_inches} each way."
    return
  }

  name = booklet.save(@quilt, @finder, @square) catch e {
    @notice = "The booklet wasn't saved: {e}"
    return
  }

  @notice = "Saved the booklet as {name}."
}

test "directions name each way that the copy lies" {
  area = Area { top_left: Place.new(0, 0, 0), width: 1, height: 1 }
  expect directions(Sighting { area, turns: 0, east: 4, south: 0 }) == "4 east"
  expect directions(Sighting { area, turns: 1, east: -2, south: 9 })
    == "2 west and 9 south, turned right"
  expect directions(Sighting { area, turns: 2, east: 1, south: 1 })
    == "1 east and 1 south, turned halfway"
  expect directions(Sighting { area, turns: 3, east: 0, south: -1 }) == "1 north, turned left"
}
