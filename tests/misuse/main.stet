// Makes one call, with the mistake that its arguments name. test/misuse.sh runs it.
//
//     misuse ref CALL MISTAKE
//     misuse mark CALL MISTAKE
//     misuse range CALL VALUE
//     misuse shape polynomial ROW_LENGTH,ROW_LENGTH,…
//     misuse hecke | hecke_matrix PRIME,INDEX,WEIGHT,LEVEL "TERM,TERM,… TERM,TERM,… …"
//     misuse calls ref | mark | KIND    lists the calls that take a Ref, a mark, or only that kind

import onepass { Kind, Mark, Policy, Ref, Stack }

const own_prime = 1_000_000_007
const other_prime = 5

// Each way of giving the stack a Ref, with the kind that it has to be.
table RefCall      | needs: Kind? {
  kind             | none
  size             | none
  list             | none
  collect          | none
  collect_if_due   | none
  finish           | none
  finish_all       | none
  value            | :number
  item             | :list
  coefficients     | :series
  add_to           | :series
  add              | :series
  subtract_from    | :series
  subtract         | :series
  multiply         | :series
  multiply_by      | :series
  square           | :series
  divide           | :series
  divide_by        | :series
  over_cusp_form   | :series
  over_empty       | :series
  cancel           | :series
  cancel_by        | :series
  scale            | :series
  zeroth_power     | :series
  first_power      | :series
  second_power     | :series
  inverse          | :series
  truncate         | :series
  shift            | :series
  dilate           | :series
  decimate         | :series
  theta            | :series
  hecke            | :series
  echelon_form     | :list
  echelon_item     | :series
  coordinates_of   | :series
  coordinates_in   | :list
  coordinates_item | :series
  hecke_matrix     | :list
  hecke_item       | :series
  polynomial       | :list
  polynomial_row   | :list
  polynomial_entry | :number
}

type MarkCall = collect | collect_if_due | finish | finish_all | discard

// What a list has to hold for a call to accept it. A row is a list of one number.
type Item = series | number | row

table item_for(call: RefCall) -> Item {
  :polynomial     => :row
  :polynomial_row => :number
  else            => :series
}

// A stack with a series, and then a mark. `item` is what the lists that it makes hold.
data Scene { stack: Stack, older: Ref, start: Mark, item: Ref }

fn Scene.new(prime: Int, wanted: Item = :series) -> Scene {
  var stack = Stack.new(prime, Policy { min_words: 0 })
  older = stack.series([1])
  start = stack.mark()
  item = match wanted {
    :series => older
    :number => stack.number(1)
    :row => stack.list([stack.number(1)])
  }

  Scene { stack, older, start, item }
}

// The kinds all take the same room, so a call that skipped a check would find something to read.
fn Scene.make(edit self, kind: Kind) -> Ref {
  match kind {
    :number => @stack.number(1)
    :list => @stack.list([@item])
    :series => @stack.series([5])
  }
}

fn Scene.ref_for(edit self, kind: Kind, mistake: Str) -> Ref {
  match mistake {
    "none" => @make(kind)
    "stale" => {
      inner = @stack.mark()
      forgotten = @make(kind)
      @stack.discard(inner)
      _ = @make(kind)
      forgotten
    }
    "other-prime" => {
      var other = Scene.new(other_prime)
      _ = @make(kind)
      other.make(kind)
    }
    "other-prime-older" => {
      // `collect_if_due` only looks at its results if there's something to collect.
      _ = @make(kind)
      Scene.new(other_prime).older
    }
    "next-kind" => @make(Kind.all[(Int(kind) + 1) % 3])
    "previous-kind" => @make(Kind.all[(Int(kind) + 2) % 3])
    "empty-list" => @stack.list([])
    else => panic("no such mistake")
  }
}

fn Scene.mark_for(edit self, mistake: Str) -> Mark {
  match mistake {
    "none" => @start
    "other-prime" => Scene.new(other_prime).start
    "closed" => {
      _ = @stack.finish(@start, @older)
      _ = @stack.mark()
      @start
    }
    else => panic("no such mistake")
  }
}

fn Scene.pass_ref(edit self, call: RefCall, object: Ref) {
  match call {
    :kind => _ = @stack.kind(object)
    :size => _ = @stack.size(object)
    :list => _ = @stack.list([@older, object])
    :collect => @end(:collect, @start, object)
    :collect_if_due => @end(:collect_if_due, @start, object)
    :finish => @end(:finish, @start, object)
    :finish_all => @end(:finish_all, @start, object)
    :value => _ = @stack.value(object)
    :item => _ = @stack.item(object, 0)
    :coefficients => _ = @stack.coefficients(object)
    :add_to => _ = @stack.add(object, @older)
    :add => _ = @stack.add(@older, object)
    :subtract_from => _ = @stack.subtract(object, @older)
    :subtract => _ = @stack.subtract(@older, object)
    :multiply => _ = @stack.multiply(object, @older)
    :multiply_by => _ = @stack.multiply(@older, object)
    :square => _ = @stack.multiply(object, object)
    :divide => _ = @stack.divide(object, @older)
    :divide_by => _ = @stack.divide(@older, object)
    // These divisors aren't invertible, but that mustn't hide the mistake.
    :over_cusp_form => _ = @stack.divide(object, @stack.series([0, 1, 2])) catch _ {}
    :over_empty => _ = @stack.divide(object, @stack.series([])) catch _ {}
    // The precision is high enough to make these fail, but that mustn't hide the mistake.
    :cancel => _ = @stack.cancel_and_divide(object, @stack.series([0]), 2) catch _ {}
    :cancel_by => _ = @stack.cancel_and_divide(@older, object, 2) catch _ {}
    :scale => _ = @stack.scale(object, 2)
    :zeroth_power => _ = @stack.power(object, 0)
    :first_power => _ = @stack.power(object, 1)
    :second_power => _ = @stack.power(object, 2)
    :inverse => _ = @stack.inverse(object)
    :truncate => _ = @stack.truncate(object, 1)
    :shift => _ = @stack.shift(object, 1)
    :dilate => _ = @stack.dilate(object, 2)
    :decimate => _ = @stack.decimate(object, 2)
    :theta => _ = @stack.theta(object)
    :hecke => _ = @stack.hecke(object, 1, 12)
    :echelon_form => _ = @stack.echelon_form(object)
    :echelon_item => _ = @stack.echelon_form(@stack.list([@older, object]))
    :coordinates_of => _ = @stack.coordinates(object, @stack.list([@older]))
    :coordinates_in => _ = @stack.coordinates(@older, object)
    :coordinates_item => {
      // The first two items are enough to make it fail, but that mustn't hide the mistake.
      _ = @stack.coordinates(@older, @stack.list([@older, @older, object])) catch _ {}
    }
    :hecke_matrix => _ = @stack.hecke_matrix(object, 2, 12)
    :hecke_item => {
      _ = @stack.hecke_matrix(@stack.list([@older, @older, object]), 2, 12) catch _ {}
    }
    :polynomial => _ = @stack.characteristic_polynomial(object)
    :polynomial_row => _ = @stack.characteristic_polynomial(@stack.list([object]))
    :polynomial_entry => _ = @stack.characteristic_polynomial(@stack.list([@stack.list([object])]))
  }
}

// Makes a call with this value as its precision, step, exponent, places or index.
fn Scene.pass_number(edit self, call: Str, value: Int) {
  match call {
    "basis" => _ = @stack.basis(2, value)
    "cancel" => _ = @stack.cancel_and_divide(@older, @stack.series([0]), value) catch _ {}
    "truncate" => _ = @stack.truncate(@older, value)
    "dilate" => _ = @stack.dilate(@stack.series([1, 2, 3]), value)
    "decimate" => _ = @stack.decimate(@stack.series([1, 2, 3]), value)
    "power" => _ = @stack.power(@stack.series([1, 2, 3]), value)
    "shift" => _ = @stack.shift(@stack.series([1, 2, 3]), value)
    "item" => _ = @stack.item(@stack.list([@older]), value)
    else => panic("no such call")
  }
}

fn Scene.end(edit self, call: MarkCall, start: Mark, answer: Ref) {
  var results = [@older, answer]
  match call {
    :collect => @stack.collect(start, edit results)
    :collect_if_due => _ = @stack.collect_if_due(start, edit results)
    :finish => _ = @stack.finish(start, answer)
    :finish_all => @stack.finish_all(start, edit results)
    :discard => @stack.discard(start)
  }
}

fn pass_matrix(lengths: [Int]) {
  var stack = Stack.new(own_prime)
  one = stack.number(1)
  rows = lengths.map(length => stack.list(List.filled(length, one)))
  _ = stack.characteristic_polynomial(stack.list(rows))
}

fn apply_hecke(call: Str, settings: [Int], forms: [List<Int>]) {
  [prime, index, weight, level] = settings else panic("no such settings")
  var stack = Stack.new(prime)
  series = forms.map(terms => stack.series(terms))
  match call {
    "hecke" => _ = stack.hecke(series[0], index, weight, level)
    "hecke_matrix" => _ = stack.hecke_matrix(stack.list(series), index, weight, level)
    else => panic("no such call")
  }
}

fn parse_number(text: Str) -> Int { text.to_int() else panic("no such number") }
fn parse_numbers(text: Str) -> List<Int> { text.split(',').map(parse_number) }

fn main() {
  match Env.args().map(argument => argument.utf8_lossy()) {
    ["calls", "ref"] => for call in RefCall.all { Console.print(call.name) }
    ["calls", "mark"] => for call in MarkCall.all { Console.print(call.name) }
    ["calls", kind] => for call in RefCall.all {
      if call.needs is some(needed) and needed.name == kind { Console.print(call.name) }
    }
    ["ref", name, mistake] => {
      call = RefCall.from_name(name) else panic("no such call")
      var scene = Scene.new(own_prime, item_for(call))
      scene.pass_ref(call, scene.ref_for(call.needs else :series, mistake))
    }
    ["mark", name, mistake] => {
      call = MarkCall.from_name(name) else panic("no such call")
      var scene = Scene.new(own_prime)
      scene.end(call, scene.mark_for(mistake), scene.older)
    }
    ["range", name, value] => {
      var scene = Scene.new(own_prime)
      scene.pass_number(name, parse_number(value))
    }
    ["shape", "polynomial", lengths] => pass_matrix(parse_numbers(lengths))
    [name, settings, forms] if name is "hecke" | "hecke_matrix" => {
      apply_hecke(name, parse_numbers(settings), forms.words().map(parse_numbers))
    }
    else => panic("no such arguments")
  }
}
