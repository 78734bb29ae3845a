// A pocket calculator for the sums that the page prints. It shares no code with the page.
type Keys { rest: Text }

pub fn calculate(printed: Str) -> F64 {
  var keys = Keys {
    rest: printed.replace(" ", "").replace(",", "").replace("[", "(").replace("]", ")"),
  }

  answer = keys.sum()
  expect keys.rest == ""
  answer
}

// It keeps ten figures, and two digits of exponent.
fn held(value: F64) -> F64 {
  if not (value.abs() < 1e100) { panic("the calculator overflows") }
  if value.abs() < 1e-99 { return 0.0 }
  last_place = 10.0.pow(value.abs().log10().floor() - 9.0)
  (value / last_place).round() * last_place
}

fn Keys.accept(edit self, key: Str) -> Bool {
  @rest = Text(@rest.strip_prefix(key) else return false)
  true
}

fn Keys.sum(edit self) -> F64 {
  var value = @product()
  loop {
    if @accept("+") {
      value += @product()
    } else if @accept("−") {
      value -= @product()
    } else {
      return value
    }
  }
}

fn Keys.product(edit self) -> F64 {
  var value = @factor()
  loop {
    if @accept("×") {
      value *= @factor()
    } else if @accept("÷") {
      value /= @factor()
    } else {
      return held(value)
    }
  }
}

fn Keys.factor(edit self) -> F64 {
  if @accept("−") { return -@factor() }
  if @accept("exp") { return held(@factor().exp()) }
  if @accept("ln") { return @factor().ln() }
  if @accept("√") { return @factor().sqrt() }
  if not @accept("(") { return @number() }

  value = @sum()
  if not @accept(")") { panic("a bracket isn't closed") }
  if @accept("^") { return held(value.pow(@factor())) }
  if @accept("²") { value * value } else { value }
}

fn Keys.number(edit self) -> F64 {
  end = @rest.bytes.skip(0, ascii_set("0123456789.e-"))
  value = @rest[..end].to_float() else panic("a number is missing")
  @rest = Text(@rest[end..])
  value
}
