expect prime_base(2) == some(2) and prime_base(81) == some(3) and prime_base(97) == some(97)
expect prime_base(6) is none and prime_base(100) is none

test "the field's laws hold" {
  order = each(2, 3, 4, 5, 8, 9, 16, 25, 27)
  field = Field(order)
  for a in 0..order {
    expect field.add(a, 0) == a and field.multiply(a, 1) == a
    sums = Set.of(List.filled_by(order, b => field.add(a, b)))
    products = Set.of(List.filled_by(order, b => field.multiply(a, b)))
    expect sums.size == order and products.size == if a == 0 { 1 } else { order }
    for b in 0..order {
      for c in 0..order {
        expect field.multiply(a, field.add(b, c))
          == field.add(field.multiply(a, b), field.multiply(a, c))
      }
    }
  }
}
