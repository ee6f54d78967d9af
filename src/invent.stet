// Invents recipes. Most random ones make noise, so this starts with one and keeps changing a rule,
// holding on to each change that the critic likes better.
import random { Rng }
import ./critic
import ./palettes
import ./patch { Cell, Corner, Fabric, Patch, Pose }
import ./recipe { Recipe, Rule, TriangleRule }

// With many more tries, every seed would drift to the same few recipes.
const tries = 400

// The same seed always gives the same recipe, in later versions too, since users keep just that.
pub fn recipe(seed: u32) -> Recipe {
  var rng = random.new(seed)
  (theme, cloths) = palettes.choose(edit rng)
  var sketcher = Sketcher { rng, fabric_count: cloths.size }
  var rules = List.filled_by(cloths.size, fabric => {
    Rule {
      square: sketcher.square_rule(Fabric(fabric)),
      triangle: sketcher.triangle_rule(Fabric(fabric)),
    }
  })

  var best = Recipe { name: "{theme} No. {seed}", cloths, rules }
  var best_score = critic.score(best)
  for _ in 0..tries {
    rules = best.rules
    sketcher.change_one(edit rules)
    candidate = Recipe { ..best, rules }
    score = critic.score(candidate)
    if score > best_score { (best, best_score) = (candidate, score) }
  }

  best
}

// Draws rules at random. In each method, `own` is the fabric that's being divided.
type Sketcher { rng: Rng, fabric_count: Size }

fn Sketcher.change_one(edit self, edit rules: [Rule]) {
  own = Fabric(@rng.below(rules.size))
  if @rng.chance(0.5) {
    rules[own].square = @square_rule(own)
  } else {
    rules[own].triangle = @triangle_rule(own)
  }
}

// A square gets one of the symmetries of a traditional block, which is where stars and pinwheels
// come from.
fn Sketcher.square_rule(edit self, own: Fabric) -> [Cell; 4] {
  (first, second) = (@cell(own), @cell(own))
  (quarter_turn, mirror) = (Pose { turns: 1 }, Pose { turns: 1, is_mirrored: true })
  neighbor = match @rng.below(8) {
    0..=4 => first.placed(quarter_turn)
    5 | 6 => first.placed(mirror)
    else => second
  }

  half_turn = Pose { turns: 2 }
  [first, neighbor, first.placed(half_turn), neighbor.placed(half_turn)]
}

// Most triangles have tips that mirror each other.
fn Sketcher.triangle_rule(edit self, own: Fabric) -> TriangleRule {
  tip = @patch(own)
  other_tip = if @rng.chance(0.7) { tip.mirrored_if(true) } else { @patch(own) }
  TriangleRule { corner: @cell(own), top_right: tip, bottom_left: other_tip }
}

fn Sketcher.cell(edit self, own: Fabric) -> Cell {
  (near, turns) = (@patch(own), @rng.below(4))
  if @rng.chance(0.35) {
    :square(near, turns)
  } else {
    Cell.split(Corner.all[turns], near, @patch(own))
  }
}

fn Sketcher.patch(edit self, own: Fabric) -> Patch {
  fabric = if @rng.chance(0.3) { own } else { Fabric(@rng.below(@fabric_count)) }
  Patch { fabric, is_mirrored: @rng.chance(0.5) }
}
