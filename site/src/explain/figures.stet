// Every number in the working has a name here. The views print numbers only by those names, so a
// number reads the same wherever it appears, and any of them can be selected.
import ../rules/caution { Limit, caution_about, ring_within }
import ../rules/doubts
import ../rules/fit { Break, Segment, Side }
import ../rules/portions { Portions, Zone }
import ../rules/printing { PrintedVolume, Quantity, are_printed_as, precise, significant }
import ../rules/study { Contour }
import ../rules/working { Working, plot }

pub type ContourFact = thickness | area | root_area | log_thickness

pub type LineFact =
  | mean_x
  | mean_y
  | sum_xx
  | sum_xy
  // These three are steps in joining two segments, so a single line doesn't have them.
  | own_thinning
  | own_height
  | weight
  | thinning
  | vent_thickness
  | halving
  | volume

pub type Figure =
  | depth(index: Int)
  | contour(id: Int, fact: ContourFact)
  | strays(id: Int)
  | line(side: Side, fact: LineFact)
  | vent_position
  | break_position
  | break_height
  | portion(Zone)
  | share(Zone)
  | extrapolated
  | total
  | density
  | mass
  // The area between a kept contour and the one inside it.
  | ring(id: Int)
  // A working has this number only while its caution gives it.
  | limit(Limit)
  // How far this working's total is from another's, which is given in cubic metres.
  | change(from: Int?)

// `shown` is for the page's sentences, and `exact` is for its arithmetic.
pub data Value { title: Text, shown: Quantity, exact: Quantity }

// A negative number gets brackets, so that its sign isn't taken for a subtraction.
pub fn Value.in_a_sum(self) -> Text {
  if @exact.number.starts_with("−") { "({@exact.text()})" } else { @exact.text() }
}

// This is none if the working has no such number, as when it gives no volume.
pub fn value_of(working: Working, figure: Figure) -> Value? {
  // A refusal leaves no volume to print, nor any number that's made from one.
  claim if figure is :total | :portion(_) | :share(_) | :extrapolated | :mass {
    (result is none) == (working.outcome is :refused(_))
  }

  claim if figure is :change(_) | :line(_, :volume) | :limit(_) and working.outcome is :refused(_) {
    result is none
  }

  // The sums show each volume to the cubic metre, and the mass is the total times her density.
  claim if working.outcome is :volume(portions) and result is some(value) {
    total = portions.near + portions.measured + portions.distant
    match figure {
      :portion(zone) => value.exact.is_exactly(portions.in_zone(zone), "m³")
      :total => value.exact.is_exactly(total, "m³")
      :mass => value.exact.is_exactly(total * working.study.density, "kg")
      else => true
    }
  }

  match figure {
    :depth(index) => {
      reading = try working.study.readings.get(index)
      given("Ash depth at {reading.site}", reading.depth, "cm")
    }
    :contour(id, fact) => contour_value(try working.study.contour(id), fact)
    :strays(id) => {
      contour = try working.study.contour(id)
      count = try doubts.strays(working.study, contour)?.size
      unit = if count == 1 { "reading" } else { "readings" }
      given("On the wrong side of the {contour.name()} contour", F64(count), unit)
    }
    :line(_, :volume) if working.portions() is none => none
    :line(side, fact) => line_value(try working.fit()?.segment(side), working.fit()?.joint(), fact)
    :vent_position => given("√area at the vent", 0.0, "km")
    :break_position =>
      derived("The break between the segments", try working.fit()?.joint()?.x, "km")
    :break_height => {
      some(:two(inner, _, joint)) = working.fit() else return none
      derived("Log thickness where the segments meet", inner.line.y_at(joint.x), "")
    }
    :portion(zone) => portion_value(try working.portions(), zone)
    :share(zone) => {
      percent(
        "{zone.title}: share of the total",
        (try working.portions()).percentages().in_zone(zone),
      )
    }
    :extrapolated => {
      shares = (try working.portions()).percentages()
      percent("The share that nobody measured", shares.near + shares.distant)
    }
    :total => {
      portions = try working.portions()
      whole("Total volume", PrintedVolume(portions).total(), portions.total(), "m³")
    }
    :ring(id) => {
      ring = try ring_within(working.study, id)
      title = "Area between the {ring.inner.name()} and {ring.outer.name()} contours"
      derived(title, ring.area(), "km²")
    }
    :limit(limit) if caution_about(working) != :poor_fit(limit) => none
    :limit(limit) => limit_value(limit, limit.cubic_metres(working.study))
    :change(from) => change_value(try from, try working.cubic_metres())
    :density => given("Density of the deposit", F64(working.study.density), "kg/m³")
    :mass => {
      kilograms = try working.kilograms()
      whole("Total mass", printing.mass(kilograms), kilograms, "kg")
    }
  }
}

// The volumes in the page's sentences add up as they're printed, and are the working's, rounded.
pub proof fn the_printed_volumes_are_the_working_ones(working: Working, exact: Portions) {
  require working.outcome == :volume(exact)

  claim if value_of(working, :portion(:near)) returns some(near)
      and value_of(working, :portion(:measured)) returns some(measured)
      and value_of(working, :portion(:distant)) returns some(distant)
      and value_of(working, :total) returns some(total) {
    are_printed_as(exact, near.shown, measured.shown, distant.shown, total.shown)
  }
}

// The printed shares make 100%, the headline's is the near one plus the distant one, and none of
// the four is a whole point from the truth.
pub proof fn the_printed_shares_add_up(working: Working, exact: Portions) {
  require working.outcome == :volume(exact)

  claim value_of(working, :share(:near))?.shown.in_percent() is some(near)
    and value_of(working, :share(:measured))?.shown.in_percent() is some(measured)
    and value_of(working, :share(:distant))?.shown.in_percent() is some(distant)
    and value_of(working, :extrapolated)?.shown.in_percent() is some(headline)
    and near + measured + distant == 100
    and headline == near + distant
    and is_share(near, exact.near, exact)
    and is_share(measured, exact.measured, exact)
    and is_share(distant, exact.distant, exact)
    and is_share(headline, exact.near + exact.distant, exact)
}

spec fn is_share(points: Int, part: Int, exact: Portions) -> Bool {
  total = exact.near + exact.measured + exact.distant
  -total < points * total - 100 * part < total
}

fn contour_value(contour: Contour, fact: ContourFact) -> Value {
  name = "the {contour.name()} contour"
  match fact {
    :thickness => given("Thickness of {name}", contour.thickness, "cm")
    :area if contour.extent is :pasted(area) => given("Area inside {name}", area, "km²")
    :area => derived("Area inside {name}", contour.area(), "km²")
    :root_area => derived("√area of {name}", plot(contour).x, "km")
    :log_thickness => derived("Log thickness of {name}", plot(contour).y, "")
  }
}

fn line_value(segment: Segment, joint: Break?, fact: LineFact) -> Value? {
  (line, own, name) = (segment.line, segment.own, "the {segment.side.title}")
  match fact {
    :mean_x => derived("Mean √area along {name}", own.line.x, "km")
    :mean_y => derived("Mean log thickness along {name}", own.line.y, "")
    :sum_xx => derived("Sum of squares for {name}", own.sum_xx, "km²")
    :sum_xy => derived("Sum of products for {name}", own.sum_xy, "km")
    :own_thinning if joint is none => none
    :own_thinning =>
      derived("Thinning rate of {name}’s contours alone", own.line.thinning, "per km")
    :own_height => derived(
      "Log thickness at the break, by {name}’s contours alone",
      own.line.y_at(try joint?.x),
      "",
    )
    :weight => derived("Weight of {name} at the break", own.weight_at(try joint?.x), "")
    :thinning => derived("Thinning rate of {name}", line.thinning, "per km")
    :vent_thickness => vent_thickness("Thickness at the vent, by {name}", line.thickness_at(0.0))
    :halving if line.thinning <= 0.0 => none
    :halving => derived("Halving distance of {name}", 2.0.ln() / line.thinning, "km")
    :volume => derived("Measured volume under {name}", segment.volume(), "m³")
  }
}

// A steep line that's followed back to the vent can pass the largest float.
fn vent_thickness(title: Str, cm: F64) -> Value {
  if cm.is_finite() { return derived(title, cm, "cm") }
  quantity = Quantity { number: "over 1e308", unit: "cm" }
  Value { title, shown: quantity, exact: quantity }
}

fn portion_value(portions: Portions, zone: Zone) -> Value {
  whole("{zone.title}: volume", PrintedVolume(portions).in_zone(zone), portions.in_zone(zone), "m³")
}

fn limit_value(limit: Limit, cubic_metres: Int) -> Value {
  quantity = Quantity { number: cubic_metres.with_commas(), unit: "m³" }
  Value { title: "The {limit.name} that the rings can hold", shown: quantity, exact: quantity }
}

fn change_value(from: Int, to: Int) -> Value {
  change = 100.0 * F64(to - from) / F64(from)
  sign = if to > from { "+" } else if to < from { "−" } else { "" }
  shown = Quantity { number: sign + change.abs().to_fixed(1), unit: "%" }
  Value { ..given("Change from the current answer", change, "%"), shown }
}

// A number that somebody typed isn't cut to three figures.
fn given(title: Str, value: F64, unit: Str) -> Value {
  quantity = Quantity { number: precise(value), unit }
  Value { title, shown: quantity, exact: quantity }
}

fn derived(title: Str, value: F64, unit: Str) -> Value {
  Value { ..given(title, value, unit), shown: Quantity { number: significant(value), unit } }
}

fn whole(title: Str, shown: Quantity, count: Int, unit: Str) -> Value {
  Value { title, shown, exact: Quantity { number: count.with_commas(), unit } }
}

fn percent(title: Str, count: Int) -> Value {
  claim result.shown.in_percent() == count and result.exact == result.shown

  quantity = Quantity { number: "{count}", unit: "%" }
  Value { title, shown: quantity, exact: quantity }
}
