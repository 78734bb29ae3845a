// The whole calculation, from a study's contours to a volume and a mass, or to a reason for none.
import ./fit { Fit }
import ./line { Plotted, are_outward, has_two_areas }
import ./portions { Portions, Zone }
import ./power_law { PowerLaw }
import ./segments { Segments, can_break_at, has_four_areas, one_segment, two_segments }
import ./study { Contour, FitKind, Study }
import ./units { TypedLimit }
import ./weibull { Weibull, least_shape }

// This is 100,000 km³, which is over ten times the largest eruption known.
const most_cubic_metres = 100_000_000_000_000

pub type Refusal =
  | too_few_contours
  | does_not_thin
  | contours_do_not_thin
  // These three are the Weibull curve's.
  | too_few_for_weibull
  | never_runs_out
  | unsettled
  | too_large(Zone)
  | too_small

pub type Outcome = volume(Portions) | refused(Refusal)

// The portions of a volume are in cubic metres. Only `work_out` makes a Working, so its claims hold
// of every one.
pub type Working {
  pub readonly study: Study,
  pub readonly points: List<Plotted>,
  pub readonly fit: Fit?,
  pub readonly outcome: Outcome,
}
  claim if @outcome is :volume(portions) {
    portions.near + portions.measured + portions.distant > 0
      and every zone: Zone { portions.in_zone(zone) <= most_cubic_metres }
  }

pub fn work_out(study: Study) -> Working {
  // The ash never steps up or down at the break.
  claim if result.segments() is some(segments) { segments.meets() }

  // If the outer segment fails to thin, there's no volume, and that's the reason given.
  claim if result.segments() is some(segments) {
    (result.outcome == :refused(:does_not_thin)) == not (segments.outermost().line.thinning > 0.0)
  }

  // If it thins but its own contours don't, that's the reason instead.
  claim if result.segments() is some(segments) {
    outer = segments.outermost()
    (result.outcome == :refused(:contours_do_not_thin))
      == (outer.line.thinning > 0.0 and not (outer.own.line.thinning > 0.0))
  }

  // Joining the lines never hides a bad outer end.
  claim if result.outcome is :volume(_) and result.segments() is some(:two(_, outer, _)) {
    outer.line.thinning > 0.0 and outer.own.line.thinning > 0.0
  }

  // There's never a volume without a fit behind it, or one that can't be shared out.
  claim if result.outcome is :volume(portions) { result.fit is not none and portions.total() > 0 }

  // Each kept contour is plotted once, at its own area and thickness, and nothing else is.
  claim is_permutation(
    result.points,
    study.contours.filter(it => not it.is_dropped).map(it => plot(it)),
  )
  claim are_outward(result.points)
  claim identical(result.study, study)

  // Only contours that are kept are handed to the fit.
  claim every point in result.points {
    any contour in study.contours { contour.id == point.id and not contour.is_dropped }
  }

  // She gets segments whenever she asks for them and has two different areas.
  claim (result.segments() is not none)
    == (study.fit_kind is :one_segment | :two_segments and has_two_areas(result.points))

  // Contours are too few exactly when they give no fit.
  claim (result.outcome == :refused(:too_few_contours))
    == (result.fit is none and study.fit_kind != :weibull)
  claim (result.outcome == :refused(:too_few_for_weibull))
    == (result.fit is none and study.fit_kind == :weibull)

  // She gets two segments exactly when she asks for them and has four different areas.
  claim (result.segments() is some(:two(_, _, _)))
    == (study.fit_kind == :two_segments and has_four_areas(result.points))

  // The break lies from the second-smallest area to the second-largest.
  claim if result.segments() is some(:two(_, _, joint)) { can_break_at(result.points, joint.x) }

  // It's where she put it, or as near to that as it can be.
  claim if result.segments() is some(:two(_, _, joint)) {
    joint.honours(study.chosen_break, result.points)
  }

  // The outer segment's own contours are exactly the kept ones at or beyond the break.
  claim if result.segments() is some(segments) { segments.shares_out(result.points) }

  // The measured stretch runs from the innermost contour to the outermost, with no gap or overlap.
  claim if result.segments() is some(segments) { segments.spans(result.points) }

  // Each portion is the ash in its own stretch, and a refusal for size is true of that ash.
  claim if result.segments() is some(segments) and thins(segments) {
    result.outcome.accounts_for(segments, result.points)
  }

  // She gets a curve only if she asks for it, and then it's fitted to just those points.
  claim if result.fit is some(:power_law(law)) {
    study.fit_kind == :power_law
      and law.honours(result.points, study.near_limit, study.far_limit)
      and identical(PowerLaw.through(result.points, study.near_limit, study.far_limit), some(law))
  }

  claim if result.fit is some(:weibull(curve)) {
    study.fit_kind == :weibull
      and has_four_areas(result.points)
      and identical(Weibull.through(result.points), some(curve))
  }

  // The power law has no volume unless m is above zero. Otherwise each portion is its own ash.
  claim if result.fit is some(:power_law(law)) {
    if law.exponent() > 0.0 {
      result.outcome.counts(law.volume_in(:near), law.volume_in(:measured), law.volume_in(:distant))
    } else {
      result.outcome == :refused(:does_not_thin)
    }
  }

  // The Weibull curve gives the first of its reasons that applies, or else its own ash.
  claim if result.fit is some(:weibull(curve)) {
    if not (curve.fall() > 0.0) {
      result.outcome == :refused(:never_runs_out)
    } else if curve.shape == 20 {
      result.outcome == :refused(:unsettled)
    } else {
      result.outcome.counts(
        curve.volume_in(:near),
        curve.volume_in(:measured),
        curve.volume_in(:distant),
      )
    }
  }

  points = plot_kept(study)
  fit = fit_for(study, points)
  outcome = match fit {
    some(:segments(segments)) => integrate(segments, proof_only(points))
    some(:power_law(law)) => integrate_power_law(law)
    some(:weibull(curve)) => integrate_weibull(curve)
    none if study.fit_kind == :weibull => :refused(:too_few_for_weibull)
    none => :refused(:too_few_contours)
  }

  Working { study, points, fit, outcome }
}

spec fn thins(segments: Segments) -> Bool {
  match segments {
    :one(outer) | :two(_, outer, _) => outer.line.thinning > 0.0 and outer.own.line.thinning > 0.0
  }
}

// The cubic metres in a zone, to the nearest one. Each stretch begins where the one before it ends:
// at the vent, the innermost contour, the break and the outermost contour.
spec fn ash_in(zone: Zone, segments: Segments, points: [Plotted]) -> F64 {
  require thins(segments) and not points.is_empty()

  (first, last) = (points[0].x, points[points.size - 1].x)
  cubic_metres = match (zone, segments) {
    (:near, :one(inner) | :two(inner, _, _)) => inner.line.volume_between(0.0, first)
    (:measured, :one(only)) => only.line.volume_between(first, last)
    (:measured, :two(inner, outer, joint)) =>
      inner.line.volume_between(first, joint.x) + outer.line.volume_between(joint.x, last)
    (:distant, :one(outer) | :two(_, outer, _)) => outer.line.volume_beyond(last)
  }

  cubic_metres.round()
}

// The outcome of segments that thin. The most that a portion can be, 1e14 m³, is 100,000 km³.
spec fn Outcome.accounts_for(self, segments: Segments, points: [Plotted]) -> Bool {
  require thins(segments)

  not points.is_empty() and match self {
    :volume(portions) => every zone: Zone {
      portions.in_zone(zone) <= 100_000 * 1_000_000_000
        and ash_in(zone, segments, points).to_int() == portions.in_zone(zone)
    }
    :refused(:too_large(zone)) => not (0.0 <= ash_in(zone, segments, points) <= 1e14)
    :refused(:too_small) => every zone: Zone { ash_in(zone, segments, points).to_int() == 0 }
    else => false
  }
}

// The same for a curve, whose zones hold these cubic metres.
spec fn Outcome.counts(self, near: F64, measured: F64, distant: F64) -> Bool {
  match self {
    :volume(portions) => near.round().to_int() == portions.near
      and measured.round().to_int() == portions.measured
      and distant.round().to_int() == portions.distant
    :refused(:too_large(:near)) => not (0.0 <= near.round() <= 1e14)
    :refused(:too_large(:measured)) => not (0.0 <= measured.round() <= 1e14)
    :refused(:too_large(:distant)) => not (0.0 <= distant.round() <= 1e14)
    :refused(:too_small) => near.round().to_int() == 0
      and measured.round().to_int() == 0
      and distant.round().to_int() == 0
    else => false
  }
}

// The limits never change the measured portion, nor anything at all under another fit.
pub proof fn limits_leave_the_measured_portion(
  study: Study,
  near_limit: TypedLimit?,
  far_limit: TypedLimit?,
) {
  claim if work_out(study) returns before
      and work_out(Study { ..study, near_limit, far_limit }) returns after {
    (study.fit_kind == :power_law or after.outcome == before.outcome)
      and if before.outcome is :volume(was) and after.outcome is :volume(now) {
        now.measured == was.measured
      }
  }
}

// Restoring a dropped contour gives back the whole of the earlier working, to the last bit.
pub proof fn restoring_returns_the_earlier_answer(earlier: Study, id: Int) {
  require every contour in earlier.contours { contour.id != id or not contour.is_dropped }

  claim identical(
    work_out(with_dropped(with_dropped(earlier, id, true), id, false)),
    work_out(earlier),
  )
}

// So does any run of drops and restores, in any order, that leaves the same contours dropped.
pub proof fn restoring_in_any_order(earlier: Study, presses: [(Int, Bool)]) {
  claim if after_presses(earlier, presses) returns later
      and every i, was in earlier.contours { later.contours[i].is_dropped == was.is_dropped } {
    identical(work_out(later), work_out(earlier))
  }
}

// Each press is a contour's id, and whether to drop it or restore it. Only the proof uses this.
fn after_presses(earlier: Study, presses: [(Int, Bool)]) -> Study {
  claim differs_only_in_marks(result, earlier)

  var study = copy earlier
  for (id, is_dropped) in presses { study.set_dropped(id, is_dropped) }

  study
}

spec fn differs_only_in_marks(later: Study, earlier: Study) -> Bool {
  identical(later, Study { ..earlier, contours: later.contours })
    and later.contours.size == earlier.contours.size
    and every i, now in later.contours {
      identical(now, Contour { ..earlier.contours[i], is_dropped: now.is_dropped })
    }
}

pub fn with_dropped(take study: Study, id: Int, is_dropped: Bool) -> Study {
  claim every contour in result.contours { contour.id != id or contour.is_dropped == is_dropped }

  study.set_dropped(id, is_dropped)
  study
}

fn plot_kept(study: Study) -> List<Plotted> {
  claim is_permutation(result, study.contours.filter(it => not it.is_dropped).map(it => plot(it)))
  claim are_outward(result)
  claim every point in result {
    any contour in study.contours { contour.id == point.id and not contour.is_dropped }
  }

  // They're in order of area already, but the prover can't tell that their roots are too.
  study.kept().map(plot).sorted_by(it => it.x)
}

pub fn plot(contour: Contour) -> Plotted {
  claim result.id == contour.id and identical(result.y, contour.thickness.ln())
  claim match contour.extent {
    :drawn(outline) => result.x == outline.area.sqrt()
    :pasted(area) => result.x == area.sqrt()
  }

  claim 0.03 < result.x < 23_000.0

  Plotted { id: contour.id, x: contour.area().sqrt(), y: contour.thickness.ln() }
}

fn fit_for(study: Study, points: [Plotted]) -> Fit? {
  proved require are_outward(points)

  match study.fit_kind {
    :one_segment | :two_segments => :segments(try segments_for(study, points))
    :power_law => :power_law(try PowerLaw.through(points, study.near_limit, study.far_limit))
    :weibull => :weibull(try Weibull.through(points))
  }
}

// A study that asks for two segments gets one for as long as it has too few contours for two.
fn segments_for(study: Study, points: [Plotted]) -> Segments? {
  proved require are_outward(points)

  if study.fit_kind == :two_segments and two_segments(points, study.chosen_break) is some(two) {
    return two
  }

  one_segment(points)
}

fn integrate(segments: Segments, points: ProofOnly<List<Plotted>>) -> Outcome {
  proved require segments.spans(points)
  claim if thins(segments) { result.accounts_for(segments, points) }

  (first, last) = (segments.innermost(), segments.outermost())
  if not (last.line.thinning > 0.0) { return :refused(:does_not_thin) }
  if not (last.own.line.thinning > 0.0) { return :refused(:contours_do_not_thin) }

  between = if segments is :one(only) { only.volume() } else { first.volume() + last.volume() }
  prove identical(
    ash_in(:near, segments, points),
    first.line.volume_between(0.0, first.from).round(),
  )
  prove identical(ash_in(:measured, segments, points), between.round())
  prove identical(ash_in(:distant, segments, points), last.line.volume_beyond(last.to).round())
  counted(first.line.volume_between(0.0, first.from), between, last.line.volume_beyond(last.to))
}

fn integrate_power_law(law: PowerLaw) -> Outcome {
  if not (law.exponent() > 0.0) { return :refused(:does_not_thin) }
  counted(law.volume_in(:near), law.volume_in(:measured), law.volume_in(:distant))
}

fn integrate_weibull(curve: Weibull) -> Outcome {
  if not (curve.fall() > 0.0) { return :refused(:never_runs_out) }
  if curve.shape == least_shape { return :refused(:unsettled) }
  counted(curve.volume_in(:near), curve.volume_in(:measured), curve.volume_in(:distant))
}

// Rounds three portions to whole cubic metres, unless they're too large or too small.
fn counted(near: F64, measured: F64, distant: F64) -> Outcome {
  portions = Portions {
    near: whole(near) else return :refused(:too_large(:near)),
    measured: whole(measured) else return :refused(:too_large(:measured)),
    distant: whole(distant) else return :refused(:too_large(:distant)),
  }

  if portions.total() > 0 { :volume(portions) } else { :refused(:too_small) }
}

fn whole(cubic_metres: F64) -> Int? {
  claim if result is none { not (0.0 <= cubic_metres.round() <= 1e14) }
  claim if result is some(count) { cubic_metres.round().to_int() == count }

  cubic_metres.round().to_int(0, most_cubic_metres)
}

// The √areas of the innermost and the outermost kept contour, if they differ.
pub fn Working.span(self) -> (F64, F64)? {
  (first, last) = (try @points.first()?.x, try @points.last()?.x)
  if first < last { (first, last) } else { none }
}

// What was fitted, or else what she asked for.
pub fn Working.fit_kind(self) -> FitKind { @fit?.kind() else @study.fit_kind }

// The straight segments, if that's what was fitted.
pub fn Working.segments(self) -> Segments? {
  if @fit is some(:segments(segments)) { segments } else { none }
}

pub fn Working.portions(self) -> Portions? {
  if @outcome is :volume(portions) { portions } else { none }
}

pub fn Working.cubic_metres(self) -> Int? { @portions()?.total() }

pub fn Working.kilograms(self) -> Int? { (try @cubic_metres()) * @study.density }
