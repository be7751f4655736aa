// Draws a complete pot with any of the three generators, for tests that add something to it.
import random
import ../geometry { partway }
import ../network { Segment }
import ../plot { Point, Stroke }
import ./curved_pots
import ./shallow_dishes
import ./straight_pots { Pot }

pub type Family = straight_sided | shallow | hatched

// Returns a complete pot. If it has gaps, part of its wall is dashed by lifting the pen.
pub fn random_pot(family: Family, has_gaps: Bool, edit rng: random.Rng) -> List<Stroke> {
  drawing = match family {
    :straight_sided => {
      pot = straight_pots.random_pot(edit rng)
      Pot {
        ..pot,
        loss: if pot.loss.has_floor() { pot.loss } else { :whole },
        wall_pen: if has_gaps {
          :lifted
        } else if pot.wall_pen == :lifted {
          :solid
        } else {
          pot.wall_pen
        },
      }.drawing()
    }
    :shallow => {
      lost = shallow_dishes.Lost.all[rng.below(2) + if has_gaps { 2 } else { 0 }]
      shallow_dishes.Dish { ..shallow_dishes.random_dish(edit rng), lost }.drawing()
    }
    :hatched => {
      dashes = curved_pots.Dashes.all[if has_gaps { 2 } else { rng.below(2) }]
      curved_pots.draw(curved_pots.Style { ..curved_pots.random_style(edit rng), dashes }).0
    }
  }

  drawing.strokes
}

// Returns the point that's this far along a wall.
pub fn point_at(wall: [Segment], along: F64) -> Point {
  var left = along
  for step in wall {
    length = step.span().length()
    if left < length { return partway(step.from, step.to, left / length) }
    left -= length
  }

  wall[wall.size - 1].to
}
