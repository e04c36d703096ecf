// The logarithms that the claims use.

// How many times a number can be halved before it's under 2.
pub spec fn log2(n: Int) -> Int {
  decreases n
  claim result >= 0

  if n < 2 { 0 } else { 1 + log2(n / 2) }
}

// The same, for taking two thirds of it.
pub spec fn log_thirds(n: Int) -> Int {
  decreases n
  claim result >= 0

  if n < 2 { 0 } else { 1 + log_thirds(2 * n / 3) }
}

pub spec fn halved(n: Int, times: Int) -> Int {
  decreases times
  claim if times >= 0 { log2(result) == max(log2(n) - times, 0) }

  if times <= 0 { n } else { halved(n, times - 1) / 2 }
}

pub proof fn logs_keep_order(a: Int, b: Int) {
  require a <= b
  decreases b
  claim log2(a) <= log2(b) and log_thirds(a) <= log_thirds(b)

  if a < 2 { return }
  logs_keep_order(a / 2, b / 2)
  logs_keep_order(2 * a / 3, 2 * b / 3)
}

pub proof fn thirds_take_twice_as_long(n: Int) {
  decreases n
  claim log_thirds(n) <= 2 * log2(n)

  if n < 2 { return }
  logs_keep_order(2 * (2 * n / 3) / 3, n / 2)
  thirds_take_twice_as_long(n / 2)
}

pub proof fn log2_is_a_logarithm(n: Int, power: Int) {
  require 0 <= power <= log2(n), 1 <= n <= 1 << 30
  decreases power
  claim power <= 30 and 1 << power <= n

  if power > 0 { log2_is_a_logarithm(n / 2, power - 1) }
}
