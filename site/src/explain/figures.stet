// Every number in the working has a name here. The views print numbers only by those names, so a
// number reads the same wherever it appears, and any of them can be selected.
import ../rules/caution { Bound, caution_about, ring_within }
import ../rules/dense_rock { dense_rock_of }
import ../rules/doubts
import ../rules/fit { Fit }
import ../rules/portions { Portions, Zone }
import ../rules/power_law { End }
import ../rules/printing {
  PrintedVolume, Quantity, are_printed_as, are_printed_to, precise, significant, strict_last_place,
}
import ../rules/segments { Break, Segment, Side }
import ../rules/study { Contour }
import ../rules/weibull { Shape, n_of, squared_misses }
import ../rules/working { Working, plot }

pub type ContourFact = thickness | area | root_area | log_thickness

pub type LineFact =
  | mean_x
  | mean_y
  | sum_xx
  | sum_xy
  // These three are steps in joining two segments, so a single line doesn't have them.
  | own_thinning
  | own_height
  | weight
  | thinning
  | vent_thickness
  | halving
  | volume

// Each curve comes from a straight line of some z against some u, which depend on the curve.
pub type Axis = u | z

pub type CurveFact =
  | mean_u
  | mean_z
  | sum_uu
  | sum_uz
  // How fast that line falls, which for the power law is m.
  | fall
  // The power law's C.
  | coefficient
  // The Weibull curve's n, λ and θ.
  | shape
  | lambda
  | theta

pub type Figure =
  | depth(index: Int)
  | contour(id: Int, fact: ContourFact)
  | strays(id: Int)
  | line(side: Side, fact: LineFact)
  | vent_position
  | break_position
  | break_height
  | straightened(id: Int, axis: Axis)
  | curve(CurveFact)
  // One of the power law's limits.
  | limit(End)
  // The sum of the squared misses with the Weibull curve's n, or with one of its neighbours.
  | misses(Shape)
  // How far a kept contour is from the fit, and how far they all are, typically.
  | miss(id: Int)
  | typical_miss
  | portion(Zone)
  | share(Zone)
  | extrapolated
  | total
  | density
  | mass
  | rock_density
  | dense_portion(Zone)
  | dense_total
  // The area between a kept contour and the one inside it.
  | ring(id: Int)
  // What the rings can hold. A working has this number only while its caution gives it.
  | bound(Bound)
  // How far this working's total is from another's, which is given in cubic metres.
  | change(from: Int?)

// `shown` is for the page's sentences, and `exact` is for its arithmetic.
pub data Value { title: Text, shown: Quantity, exact: Quantity }

// A negative number gets brackets, so that its sign isn't taken for a subtraction.
pub fn Value.in_a_sum(self) -> Text {
  if @exact.number.starts_with("−") { "({@exact.text()})" } else { @exact.text() }
}

// This is none if the working has no such number, as when it gives no volume.
pub fn value_of(working: Working, figure: Figure) -> Value? {
  // A refusal leaves no volume to print, nor any number that's made from one.
  claim if figure is :total | :portion(_) | :share(_) | :extrapolated | :mass {
    (result is none) == (working.outcome is :refused(_))
  }

  claim if figure is :change(_) | :line(_, :volume) | :bound(_) | :typical_miss
      and working.outcome is :refused(_) {
    result is none
  }

  // The sums show each volume to the cubic metre, and the mass is the total times her density.
  claim if working.outcome is :volume(portions) and result is some(value) {
    total = portions.near + portions.measured + portions.distant
    match figure {
      :portion(zone) => value.exact.is_exactly(portions.in_zone(zone), "m³")
      :total => value.exact.is_exactly(total, "m³")
      :mass => value.exact.is_exactly(total * working.study.density, "kg")
      else => true
    }
  }

  // Dense rock is printed exactly when there's a volume, and her ash is no denser than the rock.
  claim if figure is :dense_portion(_) | :dense_total {
    (result is not none)
      == (working.outcome is :volume(_) and working.study.density <= working.study.rock_density)
  }

  // Its sums show it to the cubic metre too.
  claim if result is some(value) and dense_rock_of(working) returns some(rock) {
    match figure {
      :dense_portion(zone) => value.exact.is_exactly(rock.in_zone(zone), "m³")
      :dense_total => value.exact.is_exactly(rock.near + rock.measured + rock.distant, "m³")
      else => true
    }
  }

  match figure {
    :depth(index) => {
      reading = try working.study.readings.get(index)
      given("Ash depth at {reading.site}", reading.depth, "cm")
    }
    :contour(id, fact) => contour_value(try working.study.contour(id), fact)
    :strays(id) => {
      contour = try working.study.contour(id)
      count = try doubts.strays(working.study, contour)?.size
      unit = if count == 1 { "reading" } else { "readings" }
      given("On the wrong side of the {contour.name()} contour", F64(count), unit)
    }
    :line(_, :volume) if working.portions() is none => none
    :line(side, fact) =>
      line_value(try working.segments()?.segment(side), working.segments()?.joint(), fact)
    :vent_position => given("√area at the vent", 0.0, "km")
    :break_position =>
      derived("The break between the segments", try working.segments()?.joint()?.x, "km")
    :break_height => {
      some(:two(inner, _, joint)) = working.segments() else return none
      derived("Log thickness where the segments meet", inner.line.y_at(joint.x), "")
    }
    :straightened(id, axis) =>
      straightened_value(try working.fit, try working.study.contour(id), axis)
    :curve(fact) => curve_value(try working.fit, fact)
    :limit(end) => {
      some(:power_law(law)) = working.fit else return none
      (title, limit) = ("The power law’s {end.name} limit", law.limit(end))
      if limit.origin == :typed {
        given(title, limit.x, "km")
      } else {
        derived(title, limit.x, "km")
      }
    }
    :misses(shape) => {
      some(:weibull(curve)) = working.fit else return none
      if not curve.nearby_shapes().has(shape) { return none }
      at = "at n = {n_of(shape).to_fixed(2)}"
      given("Squared misses {at}", try squared_misses(working.points, shape), at)
    }
    :miss(id) => derived(
      "Miss at the {try working.study.contour(id)?.name()} contour",
      try working.fit?.miss(try working.points.first_where(it => it.id == id)),
      "",
    )
    :typical_miss if working.portions() is none => none
    :typical_miss => derived("Typical miss", try working.fit?.typical_miss(working.points), "")
    :portion(zone) => portion_value(try working.portions(), zone)
    :share(zone) => {
      percent(
        "{zone.title}: share of the total",
        (try working.portions()).percentages().in_zone(zone),
      )
    }
    :extrapolated => {
      shares = (try working.portions()).percentages()
      percent("The share that nobody measured", shares.near + shares.distant)
    }
    :total => {
      portions = try working.portions()
      whole("Total volume", PrintedVolume(portions).total(), portions.total(), "m³")
    }
    :ring(id) => {
      ring = try ring_within(working.study, id)
      title = "Area between the {ring.inner.name()} and {ring.outer.name()} contours"
      derived(title, ring.area(), "km²")
    }
    :bound(bound) if caution_about(working) != :poor_fit(bound) => none
    :bound(bound) => bound_value(bound, bound.cubic_metres(working.study))
    :change(from) => change_value(try from, try working.cubic_metres())
    :density => given("Density of the deposit", F64(working.study.density), "kg/m³")
    :mass => {
      kilograms = try working.kilograms()
      whole("Total mass", printing.mass(kilograms), kilograms, "kg")
    }
    :rock_density => given("Density of the rock", F64(working.study.rock_density), "kg/m³")
    :dense_portion(zone) => {
      rock = try dense_rock_of(working)
      shown = PrintedVolume.strictly(rock).in_zone(zone)
      whole("{zone.title}: dense-rock volume", shown, rock.in_zone(zone), "m³")
    }
    :dense_total => {
      rock = try dense_rock_of(working)
      whole("Total dense-rock volume", PrintedVolume.strictly(rock).total(), rock.total(), "m³")
    }
  }
}

// For a number that the working is sure to have.
pub fn known_value(working: Working, figure: Figure) -> Value {
  value_of(working, figure) else panic("a working has every number that its words use")
}

// The volumes in the page's sentences add up as they're printed, and are the working's, rounded.
pub proof fn the_printed_volumes_are_the_working_ones(working: Working, exact: Portions) {
  require working.outcome == :volume(exact)

  claim if value_of(working, :portion(:near)) returns some(near)
      and value_of(working, :portion(:measured)) returns some(measured)
      and value_of(working, :portion(:distant)) returns some(distant)
      and value_of(working, :total) returns some(total) {
    are_printed_as(exact, near.shown, measured.shown, distant.shown, total.shown)
  }
}

// So do the dense-rock volumes, which are rounded to the third figure of their own total.
pub proof fn the_printed_dense_rock_adds_up(working: Working) {
  claim if dense_rock_of(working) returns some(exact)
      and value_of(working, :dense_portion(:near)) returns some(near)
      and value_of(working, :dense_portion(:measured)) returns some(measured)
      and value_of(working, :dense_portion(:distant)) returns some(distant)
      and value_of(working, :dense_total) returns some(total) {
    place = strict_last_place(exact.near + exact.measured + exact.distant)
    are_printed_to(place, exact, near.shown, measured.shown, distant.shown, total.shown)
  }

  if dense_rock_of(working) returns some(rock) {
    printing.a_strictly_printed_volume_reads_back(rock)
  }
}

// The printed shares make 100%, the headline's is the near one plus the distant one, and none of
// the four is a whole point from the truth.
pub proof fn the_printed_shares_add_up(working: Working, exact: Portions) {
  require working.outcome == :volume(exact)

  claim value_of(working, :share(:near))?.shown.in_percent() is some(near)
    and value_of(working, :share(:measured))?.shown.in_percent() is some(measured)
    and value_of(working, :share(:distant))?.shown.in_percent() is some(distant)
    and value_of(working, :extrapolated)?.shown.in_percent() is some(headline)
    and near + measured + distant == 100
    and headline == near + distant
    and is_share(near, exact.near, exact)
    and is_share(measured, exact.measured, exact)
    and is_share(distant, exact.distant, exact)
    and is_share(headline, exact.near + exact.distant, exact)
}

spec fn is_share(points: Int, part: Int, exact: Portions) -> Bool {
  total = exact.near + exact.measured + exact.distant
  -total < points * total - 100 * part < total
}

fn contour_value(contour: Contour, fact: ContourFact) -> Value {
  name = "the {contour.name()} contour"
  match fact {
    :thickness => given("Thickness of {name}", contour.thickness, "cm")
    :area if contour.extent is :pasted(area) => given("Area inside {name}", area, "km²")
    :area => derived("Area inside {name}", contour.area(), "km²")
    :root_area => derived("√area of {name}", plot(contour).x, "km")
    :log_thickness => derived("Log thickness of {name}", plot(contour).y, "")
  }
}

fn line_value(segment: Segment, joint: Break?, fact: LineFact) -> Value? {
  (line, own, name) = (segment.line, segment.own, "the {segment.side.title}")
  match fact {
    :mean_x => derived("Mean √area along {name}", own.line.x, "km")
    :mean_y => derived("Mean log thickness along {name}", own.line.y, "")
    :sum_xx => derived("Sum of squares for {name}", own.sum_xx, "km²")
    :sum_xy => derived("Sum of products for {name}", own.sum_xy, "km")
    :own_thinning if joint is none => none
    :own_thinning =>
      derived("Thinning rate of {name}’s contours alone", own.line.thinning, "per km")
    :own_height => derived(
      "Log thickness at the break, by {name}’s contours alone",
      own.line.y_at(try joint?.x),
      "",
    )
    :weight => derived("Weight of {name} at the break", own.weight_at(try joint?.x), "")
    :thinning => derived("Thinning rate of {name}", line.thinning, "per km")
    :vent_thickness =>
      extended_thickness("Thickness at the vent, by {name}", line.thickness_at(0.0))
    :halving if line.thinning <= 0.0 => none
    :halving => derived("Halving distance of {name}", 2.0.ln() / line.thinning, "km")
    :volume => derived("Measured volume under {name}", segment.volume(), "m³")
  }
}

fn straightened_value(fit: Fit, contour: Contour, axis: Axis) -> Value? {
  spot = try fit.trend()?.points.first_where(it => it.id == contour.id)
  name = "the {contour.name()} contour"
  match (fit, axis) {
    (:power_law(_), :u) => derived("Log √area of {name}", spot.x, "")
    (:weibull(_), :u) => derived("√area of {name}, to the power n", spot.x, "")
    (:weibull(_), :z) => derived("Adjusted log thickness of {name}", spot.y, "")
    // The power law's z is just the log thickness.
    else => none
  }
}

fn curve_value(fit: Fit, fact: CurveFact) -> Value? {
  trend = try fit.trend()
  (name, u, z) = if fit is :power_law(_) {
    ("the power law", "log √area", "log thickness")
  } else {
    ("the Weibull curve", "√area to the power n", "adjusted log thickness")
  }

  match (fit, fact) {
    (_, :mean_u) => derived("Mean {u}", trend.line.x, "")
    (_, :mean_z) => derived("Mean {z}", trend.line.y, "")
    (_, :sum_uu) => derived("Sum of squares for {name}", trend.sum_xx, "")
    (_, :sum_uz) => derived("Sum of products for {name}", trend.sum_xy, "")
    (:power_law(law), :fall) => derived("The power law’s m", law.exponent(), "")
    (:power_law(law), :coefficient) => extended_thickness("The power law’s C", law.coefficient())
    (:weibull(curve), :fall) => derived("Fall of the line behind {name}", curve.fall(), "")
    (:weibull(curve), :shape) => {
      quantity = Quantity { number: curve.n().to_fixed(2) }
      Value { title: "The Weibull curve’s n", shown: quantity, exact: quantity }
    }
    (:weibull(curve), :lambda) => derived("The Weibull curve’s λ", try curve.lambda(), "km")
    (:weibull(curve), :theta) => extended_thickness("The Weibull curve’s θ", try curve.theta())
    else => none
  }
}

// A steep fit that's followed far inside its contours can pass the largest float.
fn extended_thickness(title: Str, cm: F64) -> Value {
  if cm.is_finite() { return derived(title, cm, "cm") }
  quantity = Quantity { number: "over 1e308", unit: "cm" }
  Value { title, shown: quantity, exact: quantity }
}

fn portion_value(portions: Portions, zone: Zone) -> Value {
  whole("{zone.title}: volume", PrintedVolume(portions).in_zone(zone), portions.in_zone(zone), "m³")
}

fn bound_value(bound: Bound, cubic_metres: Int) -> Value {
  quantity = Quantity { number: cubic_metres.with_commas(), unit: "m³" }
  Value { title: "The {bound.name} that the rings can hold", shown: quantity, exact: quantity }
}

fn change_value(from: Int, to: Int) -> Value {
  change = 100.0 * F64(to - from) / F64(from)
  sign = if to > from { "+" } else if to < from { "−" } else { "" }
  shown = Quantity { number: sign + change.abs().to_fixed(1), unit: "%" }
  Value { ..given("Change from the current answer", change, "%"), shown }
}

// A number that somebody typed isn't cut to three figures.
fn given(title: Str, value: F64, unit: Str) -> Value {
  quantity = Quantity { number: precise(value), unit }
  Value { title, shown: quantity, exact: quantity }
}

fn derived(title: Str, value: F64, unit: Str) -> Value {
  Value { ..given(title, value, unit), shown: Quantity { number: significant(value), unit } }
}

fn whole(title: Str, shown: Quantity, count: Int, unit: Str) -> Value {
  Value { title, shown, exact: Quantity { number: count.with_commas(), unit } }
}

fn percent(title: Str, count: Int) -> Value {
  claim result.shown.in_percent() == count and result.exact == result.shown

  quantity = Quantity { number: "{count}", unit: "%" }
  Value { title, shown: quantity, exact: quantity }
}
