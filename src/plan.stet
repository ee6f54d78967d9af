// All the sums for sewing a frame at a real size.
import ./grid { Grid }
import ./measures { FinishedSize, Eighths, SquareSize, inch }
import ./needs { FabricCount, Pair }
import ./patch { Fabric }
import ./sections { Section }
import ./yardage { Backing, Binding, Cut, claimed_width }

// How much larger than it finishes a square is cut, if it stays plain or if it goes into units.
const plain_allowance = inch / 2
const unit_allowance = 7 * inch / 8

// Trimming more plain squares than this from a leftover isn't worth the strip that it saves.
const max_from_leftover = 3

// A unit is this size too, once it's sewn.
pub fn plain_cut_size(square: SquareSize) -> Eighths { square.side() + plain_allowance }

pub fn unit_cut_size(square: SquareSize) -> Eighths { square.side() + unit_allowance }

// What to buy of one fabric, and what to cut from it. Any of the cuts may have no squares.
pub data Purchase {
  fabric: Fabric,
  plain: Cut,
  for_units: Cut,
  // More plain squares. They come from the rest of the last strip for units, and need no strips.
  from_leftover: Cut,
  yards: Eighths,
}

pub data Plan {
  size: FinishedSize,
  sections: List<Section>,
  pairs: List<Pair>,
  purchases: List<Purchase>,
  backing: Backing,
  binding: Binding,
}

pub fn Plan.new(frame: Grid, fabrics: FabricCount, square: SquareSize) -> Plan {
  claim result.size.width == 2 * square.quarters * frame.width
  claim result.size.height == 2 * square.quarters * frame.height
  claim sections.make_up(result.sections, frame)
  claim needs.lists_the_units(result.pairs, result.sections, fabrics)
  claim buys_the_fabrics(result.purchases, result.sections, result.pairs, fabrics, square)
  claim every purchase in result.purchases {
    purchase.never_runs_short() and purchase.costs_no_more()
  }

  claim result.backing.is_least_for(result.size) and result.binding.is_least_for(result.size)

  size = FinishedSize.new(frame.width, frame.height, square)
  parts = sections.split(frame)
  pairs = needs.pairs(parts, fabrics)
  Plan {
    size,
    purchases: shopping_list(parts, pairs, fabrics, square),
    sections: parts,
    pairs,
    backing: Backing.new(size),
    binding: Binding.new(size),
  }
}

// Returns the fabrics in the recipe's order.
fn shopping_list(
  sections: [Section],
  pairs: [Pair],
  fabrics: FabricCount,
  square: SquareSize,
) -> List<Purchase> {
  claim buys_the_fabrics(result, sections, pairs, fabrics, square)
  claim every purchase in result { purchase.never_runs_short() and purchase.costs_no_more() }

  var purchases = List<Purchase>()
  for fabric in 0..Fabric(fabrics) {
    purchase = Purchase.new(fabric, sections, pairs, square)
    if purchase.plain.squares + purchase.for_units.squares > 0 { purchases.push(purchase) }
  }

  purchases
}

fn Purchase.new(
  fabric: Fabric,
  sections: [Section],
  pairs: [Pair],
  square: SquareSize,
) -> Purchase {
  claim result.fabric == fabric and result.supplies(sections, pairs, square)
  claim result.never_runs_short()
  claim result.costs_no_more()

  all_plain = Cut.new(plain_cut_size(square), needs.plain_squares(sections, fabric))
  paired = pairs.sum(pair => if pair.has(fabric) { pair.batches() } else { 0 })
  for_units = Cut.new(unit_cut_size(square), paired)
  from_leftover = cut_from_leftover(all_plain, for_units)
  plain = Cut.new(all_plain.side, all_plain.squares - from_leftover.squares)
  Purchase {
    fabric,
    plain,
    for_units,
    from_leftover,
    yards: yardage.yards_for(plain.length() + for_units.length()),
  }
}

// Takes all the squares of the last plain strip, or none if that strip has to stay.
fn cut_from_leftover(plain: Cut, for_units: Cut) -> Cut {
  last = plain.squares_on_last_strip()
  is_trimmed = last <= max_from_leftover and last * plain.side <= for_units.leftover()
  Cut { side: plain.side, squares: if is_trimmed { last } else { 0 }, strips: 0 }
}

// The rest of this file is what the claims above mean. It spells out its own numbers, in eighths of
// an inch, and uses none of the sums' constants, so that a slip in one can't change both.

// Each pair that a fabric is in takes one square of it for two units, or for an odd one.
spec fn squares_paired(pairs: [Pair], fabric: Fabric) -> Int {
  pairs.sum(pair => if pair.first == fabric or pair.second == fabric {
    (pair.units + 1) / 2
  } else {
    0
  })
}

// How many plain squares there's room for on the last strip for units, beside its own.
spec fn Purchase.room_in_leftover(self) -> Int {
  (side, strips) = (@for_units.side, @for_units.strips)
  if strips == 0 or not (0 < @plain.side <= side) { return 0 }
  own = @for_units.squares - (strips - 1) * (claimed_width / side)
  (claimed_width - own * side) / @plain.side
}

// Whether the squares of the last plain strip come from the leftover just when they're three or
// fewer and it has room for them. No others ever do.
spec fn Purchase.trims_the_last_few(self) -> Bool {
  if not (0 < @plain.side <= claimed_width) { return false }
  squares = @plain.squares + @from_leftover.squares
  last = if squares == 0 { 0 } else { (squares - 1) % (claimed_width / @plain.side) + 1 }
  @from_leftover.squares == if last <= 3 and last <= @room_in_leftover() { last } else { 0 }
}

// Whether this is just what the sections take of its fabric. A quarter is two eighths.
spec fn Purchase.supplies(self, sections: [Section], pairs: [Pair], square: SquareSize) -> Bool {
  @plain.side == 2 * square.quarters + 4
    and @plain.squares + @from_leftover.squares == needs.squares_needed(sections, @fabric)
    and @plain.has_just_enough()
    and @for_units.side == 2 * square.quarters + 7
    and @for_units.squares == squares_paired(pairs, @fabric)
    and @for_units.has_just_enough()
    and @from_leftover.side == @plain.side
    and @from_leftover.strips == 0
    and @trims_the_last_few()
    and yardage.is_bought_for(
      @yards,
      @plain.strips * @plain.side + @for_units.strips * @for_units.side,
    )
}

// Whether each fabric that the sections need is bought once, as they need it, and no other is.
spec fn buys_the_fabrics(
  purchases: [Purchase],
  sections: [Section],
  pairs: [Pair],
  fabrics: FabricCount,
  square: SquareSize,
) -> Bool {
  every purchase in purchases { purchase.supplies(sections, pairs, square) }
    and every fabric: Fabric {
      squares = needs.squares_needed(sections, fabric) + squares_paired(pairs, fabric)
      purchases.count(purchase => purchase.fabric == fabric)
        == Int(fabric < fabrics and squares > 0)
    }
}

// Whether the strips for units would still give all their squares, if the plain ones that share a
// strip with them were cut off first.
spec fn Purchase.never_runs_short(self) -> Bool {
  (side, strips) = (@for_units.side, @for_units.strips)
  rest = claimed_width - @from_leftover.squares * @plain.side
  (strips > 0 or @from_leftover.squares == 0)
    and side > 0
    and rest >= 0
    and @for_units.squares <= (strips - 1) * (claimed_width / side) + rest / side
}

// Whether this is no more than would be bought if every plain square came from a plain strip.
spec fn Purchase.costs_no_more(self) -> Bool {
  if not (0 < @plain.side <= claimed_width) { return false }
  strips = (@plain.squares + @from_leftover.squares).ceil_div(claimed_width / @plain.side)
  length = strips * @plain.side + @for_units.strips * @for_units.side
  every yards: Int {
    if yardage.is_bought_for(yards, length) { @yards <= yards }
  }
}
