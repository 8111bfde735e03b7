// Kautz and Singleton's designs, which come from Reed-Solomon codes and need no searching.
//
// A tube's number, written with k digits in base q, is a polynomial over the field of order q. Each
// point of the field has a layer of q pools, and the polynomial's value there picks the tube's
// pool. Two polynomials agree at no more than k - 1 points, so d(k - 1) + 1 layers are enough.
import ./design { Needs, Pool, Tube }
import ./field { Field }

// One layer may go by the leading digit, as if it were one more point. That layer can have fewer
// pools than the others, but they're larger.
data Shape { order: Int, digits: Int, points: Int, leading_pools: Int }

fn Shape.pool_count(self) -> Int { @points * @order + @leading_pools }

// Returns none if there's no design in this base that meets the needs.
fn shape_in_base(order: Int, needs: Needs) -> Shape? {
  if field.prime_base(order) is none or needs.tubes.ceil_div(order) > needs.max_pool_size {
    return none
  }

  var digits = 1, leading_place = 1
  while leading_place * order < needs.tubes {
    digits += 1
    leading_place *= order
  }

  layers = needs.max_positives * (digits - 1) + 1
  (points, leading_pools) = if leading_place <= needs.max_pool_size {
    (layers - 1, needs.tubes.ceil_div(leading_place))
  } else {
    (layers, 0)
  }

  if points <= order { Shape { order, digits, points, leading_pools } } else { none }
}

// Returns the design of this kind that has the fewest pools, if any meets the needs and saves
// tests.
pub fn best_pools(needs: Needs) -> List<Pool>? {
  var shapes = List<Shape>()
  for order in 2..needs.tubes {
    if shape_in_base(order, needs) is some(shape) { shapes.push(shape) }
  }

  best = try shapes.min_by(shape => shape.pool_count())
  if best.pool_count() < needs.tubes { build(best, needs.tubes) } else { none }
}

fn build(shape: Shape, tubes: Int) -> List<Pool> {
  Shape { order, digits, points, leading_pools } = shape
  numbers = Field(order)
  var pools = List.filled(shape.pool_count(), List<Tube>())
  for tube in 0..tubes {
    coefficients = List.filled_by(digits, at => tube / order.pow(digits - 1 - at) % order)
    for point in 0..points {
      var value = 0
      for coefficient in coefficients {
        value = numbers.add(numbers.multiply(value, point), coefficient)
      }

      pools[point * order + value].push(Tube(tube))
    }

    if leading_pools > 0 { pools[points * order + coefficients[0]].push(Tube(tube)) }
  }

  pools
}
