// Times a reading group's working session, once for each of four primes. Each job ends with a
// digest of its answers, so that two builds can be compared. The digests go to standard output, and
// the times to standard error. To run only some jobs, name them as arguments.

import onepass { Ref, Stack }
import random

const primes = [691, 998_244_353, 1_000_000_007, 2_305_843_009_213_693_951]

const long_precision = 1_000_000
const form_precision = 50_000
const form_count = 41
const product_precision = 5000
const table_steps = 2_000_000

type Job = delta | partitions | forms | product | growing_table

// The coefficients that the group starts from, modulo one prime.
data Inputs { euler: List<Int>, e4: List<Int>, e6: List<Int> }

fn times(a: Int, b: Int, prime: Int) -> Int { Int(i128(a) * b % prime) }

// Euler's series ∏ (1 - q^n), by the pentagonal number theorem.
fn euler_terms() -> List<Int> {
  var terms = List.filled(long_precision, 0)
  for k in -long_precision.isqrt()..=long_precision.isqrt() {
    if edit terms.get(k * (3 * k - 1) / 2) is some(term) {
      term = if k % 2 == 0 { 1 } else { -1 }
    }
  }

  terms
}

// 1 + factor Σ σ(n) q^n, where σ(n) adds up the divisors of n, each to the power weight - 1.
fn eisenstein_terms(weight: Int, factor: Int, prime: Int) -> List<Int> {
  var terms = List.filled(long_precision, 0)
  terms[0] = 1
  for divisor in 1..long_precision {
    term = times(factor * divisor * divisor, divisor.pow(weight - 3), prime).floor_mod(prime)
    for multiple in divisor..long_precision by divisor {
      sum = terms[multiple] + term
      terms[multiple] = if sum >= prime { sum - prime } else { sum }
    }
  }

  terms
}

fn mix(digest: u64, value: Int) -> u64 { digest *% 0x9e37_79b9_7f4a_7c15 +% u64(value) }

fn digest_of(stack: Stack, series: Ref) -> u64 {
  var digest: u64 = 0
  for at, term in stack.coefficients(series) { digest +%= u64(term) *% u64(2 * at + 1) }
  digest
}

fn delta_by_euler(edit stack: Stack, inputs: Inputs, precision: Size) -> Ref {
  start = stack.mark()
  euler = stack.series(inputs.euler[..precision - 1])
  stack.finish(start, stack.shift(stack.power(euler, 24), 1))
}

// Works out Δ in two ways, and checks that they agree.
fn delta(edit stack: Stack, inputs: Inputs) -> u64 {
  by_euler = delta_by_euler(edit stack, inputs, long_precision)

  start = stack.mark()
  (e4, e6) = (stack.series(inputs.e4), stack.series(inputs.e6))
  difference = stack.finish(start, stack.subtract(stack.power(e4, 3), stack.power(e6, 2)))
  scaled = stack.scale(by_euler, 1728)
  if stack.coefficients(scaled) != stack.coefficients(difference) { panic("the two Δs differ") }
  digest_of(stack, by_euler)
}

fn partitions(edit stack: Stack, inputs: Inputs) -> u64 {
  counts = stack.inverse(stack.series(inputs.euler))
  digest_of(stack, counts)
}

// Form i starts with q^i, so only the entries above the diagonal have to be cleared.
fn forms(edit stack: Stack, inputs: Inputs) -> u64 {
  cusp_form = delta_by_euler(edit stack, inputs, form_precision)
  cube = stack.power(stack.series(inputs.e4[..form_precision]), 3)

  start = stack.mark()
  var basis = List<Ref>()
  for i in 0..form_count {
    basis.push(stack.multiply(stack.power(cusp_form, i), stack.power(cube, form_count - 1 - i)))
    _ = stack.collect_if_due(start, edit basis)
  }

  for pivot in 1..form_count {
    for row in 0..pivot {
      multiple = stack.scale(basis[pivot], stack.coefficients(basis[row])[pivot])
      basis[row] = stack.subtract(basis[row], multiple)
      _ = stack.collect_if_due(start, edit basis)
    }
  }

  stack.finish_all(start, edit basis)
  var digest: u64 = 0
  for form in basis { digest = mix(digest, 0) +% digest_of(stack, form) }
  digest
}

fn product(edit stack: Stack) -> u64 {
  start = stack.mark()
  var kept = [stack.series_by(product_precision, at => Int(at == 0))]
  for n in 1..product_precision {
    factor = stack.series_by(product_precision, at => Int(at == 0) - Int(at == n))
    kept[0] = stack.multiply(kept[0], factor)
    _ = stack.collect_if_due(start, edit kept)
  }

  euler = stack.finish(start, kept[0])
  digest_of(stack, euler)
}

// Makes ten objects and keeps three: an entry, and its label and series. The entry also points at
// the one before it, and shares an earlier one's series.
fn add_entry(edit stack: Stack, step: Int, size: Size, previous: Ref, earlier: Ref) -> Ref {
  start = stack.mark()
  common = stack.item(earlier, 1)
  weight = stack.number(2 * size)
  f = stack.series_by(size, at => step + at * at)
  label = stack.number(step)
  g = stack.scale(f, stack.value(weight))
  operands = stack.list([f, g, weight])
  sum = stack.add(stack.item(operands, 0), g)
  series = stack.multiply(sum, f)
  constant = stack.number(stack.coefficients(common)[0])
  _ = stack.list([constant, operands])
  stack.finish(start, stack.list([label, series, common, previous]))
}

fn growing_table(edit stack: Stack) -> u64 {
  start = stack.mark()
  first = stack.list([stack.number(0), stack.series_by(8, at => at)])
  var recent = [first; 64], rng = random.new(1)
  for step in 1..=table_steps {
    (previous, earlier) = (recent[(step - 1) % 64], recent[rng.below(64)])
    recent[step % 64] = add_entry(edit stack, step, 8 + rng.below(25), previous, earlier)
    _ = stack.collect_if_due(start, edit recent)
  }

  var digest = u64(stack.height), entry = recent[table_steps % 64]
  for _ in 0..10_000 {
    digest = mix(digest, stack.value(stack.item(entry, 0)))
    digest +%= digest_of(stack, stack.item(entry, 1)) +% digest_of(stack, stack.item(entry, 2))
    entry = stack.item(entry, 3)
  }

  digest
}

fn run(edit stack: Stack, job: Job, inputs: Inputs) -> u64 {
  match job {
    :delta => delta(edit stack, inputs)
    :partitions => partitions(edit stack, inputs)
    :forms => forms(edit stack, inputs)
    :product => product(edit stack)
    :growing_table => growing_table(edit stack)
  }
}

fn main() {
  named = Env.args().map(name => Job.from_name(name.utf8_lossy()) else panic("no such job"))
  var total = 0ms
  for prime in primes {
    e4 = eisenstein_terms(4, 240, prime)
    inputs = Inputs { euler: euler_terms(), e4, e6: eisenstein_terms(6, -504, prime) }

    var stack = Stack.new(prime), report = "{prime}".pad_end(20)
    for job in Job.all {
      if not named.is_empty() and not named.has(job) { continue }
      began = Clock.monotonic()
      start = stack.mark()
      digest = run(edit stack, job, inputs)
      stack.discard(start)
      taken = Clock.monotonic() - began

      total += taken
      report.add(" {job.name} {taken.ms()} ms")
      Console.print("{prime} {job.name} {digest.hex(16)}")
    }

    Log.line("{report}")
  }

  Log.line("in all {total.ms()} ms")
}
