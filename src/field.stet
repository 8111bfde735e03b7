// Arithmetic in a finite field.
//
// A field's order is a power of a prime, and its elements are the numbers below that. An element's
// digits, in base `prime`, are the coefficients of a polynomial in x.

pub type Field {
  prime: Int,
  powers: List<Int>,  // x^0, x^1 and so on, which are all the elements but 0
  logs: List<Int>,    // where each element is in `powers`
}

// Returns the prime that `number` is a power of, or none if there isn't one.
pub fn prime_base(number: Int) -> Int? {
  require number >= 2

  var prime = 2, rest = number
  while number % prime != 0 { prime += 1 }
  while rest % prime == 0 { rest /= prime }
  if rest == 1 { prime } else { none }
}

pub fn Field.new(order: Int) -> Field {
  prime = prime_base(order) else panic("a field's order is a power of a prime")
  for overflow in 1..order {
    powers = powers_of_x(order, prime, overflow) else continue
    var logs = List.filled(order, 0)
    for log, element in powers { logs[element] = log }
    return Field { prime, powers, logs }
  }

  panic("every finite field has a primitive polynomial")
}

// Lists the powers of x, taking the first one that has too many digits to equal `overflow`. Returns
// none unless they go through every element but 0, as they do for a primitive polynomial.
fn powers_of_x(order: Int, prime: Int, overflow: Int) -> List<Int>? {
  var powers = List<Int>(), power = 1
  while powers.size < order - 1 {
    powers.push(power)
    shifted = power * prime
    power = add_multiple(prime, shifted % order, shifted / order, overflow)
    if power == 1 { break }
  }

  if power == 1 and powers.size == order - 1 { powers } else { none }
}

// Returns a + times * b, digit by digit with no carry.
fn add_multiple(prime: Int, a: Int, times: Int, b: Int) -> Int {
  var sum = 0, place = 1
  while place <= max(a, b) {
    sum += (a / place + times * (b / place)) % prime * place
    place *= prime
  }

  sum
}

pub fn Field.add(self, a: Int, b: Int) -> Int { add_multiple(@prime, a, 1, b) }

pub fn Field.multiply(self, a: Int, b: Int) -> Int {
  if a == 0 or b == 0 { 0 } else { @powers[(@logs[a] + @logs[b]) % @powers.size] }
}
