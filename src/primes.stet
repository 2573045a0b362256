// Splits a whole number into primes.

// No composite Int passes Miller and Rabin's test for all of these.
const small_primes = [2, 3, 5, 7, 11, 13, 17, 19, 23, 29, 31, 37]

// Returns each prime as often as it divides `number`, in no particular order.
pub fn factors(number: Int) -> List<Int> {
  require number >= 1

  if number == 1 { return [] }
  for prime in small_primes {
    if number % prime == 0 { return factors(number / prime) + [prime] }
  }

  if small_primes.all(base => passes_as_prime(number, base)) { return [number] }
  divisor = find_divisor(number)
  factors(divisor) + factors(number / divisor)
}

fn times_mod(a: Int, b: Int, modulus: Int) -> Int { Int(i128(a) * b % modulus) }

// Miller and Rabin's test, for an odd number above `base`.
fn passes_as_prime(number: Int, base: Int) -> Bool {
  twos = (number - 1).trailing_zeros()
  var power = 1, square = base, rest = (number - 1) >> twos
  while rest > 0 {
    if rest % 2 == 1 { power = times_mod(power, square, number) }
    square = times_mod(square, square, number)
    rest /= 2
  }

  if power == 1 { return true }
  for _ in 0..twos {
    if power == number - 1 { return true }
    power = times_mod(power, power, number)
  }

  false
}

// Pollard's rho method. It returns neither 1 nor `composite`.
fn find_divisor(composite: Int) -> Int {
  var offset = 1
  loop {
    var slow = 2, fast = 2, divisor = 1
    while divisor == 1 {
      slow = scrambled(slow, offset, composite)
      fast = scrambled(scrambled(fast, offset, composite), offset, composite)
      divisor = (slow - fast).gcd(composite)
    }

    if divisor != composite { return divisor }
    offset += 1
  }
}

fn scrambled(x: Int, offset: Int, modulus: Int) -> Int { Int((i128(x) * x + offset) % modulus) }
