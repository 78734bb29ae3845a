import ../explain/download { download_text }
import ../rules/helpers { study_of }
import ../rules/study { FitKind, Study }
import ../rules/units { TypedLimit }
import ../rules/variants { fits_among, trials }
import ../rules/working { work_out }

type Step = Int where 0 <= it <= 6
type Steps = List<(Step, Step)> where 4 <= it.size <= 6

// The steps run from areas that all but coincide to ones that are far apart, and from level to
// steep. The limits cover all that the page accepts.
test "any curve that has a volume has a chart that holds it, and a download" (
  steps: Steps,
  start: Step,
  near: u8?,
  far: u8?,
) {
  rows = List.filled_by(
    steps.size,
    i => (
      10_000.0 * (-steps[..i + 1].sum(it => 0.07 * F64(it.0).powi(2))).exp(),
      0.001 * 10.0.powi(start) * steps[..i + 1].sum(it => 2.0 * 0.2.powi(it.1 * it.1 / 3)).exp(),
    ),
  )
  limits = [near, far].map(it => TypedLimit.of(0.001 * 1.0749.powi(try it)))
  study = study_of(rows, fit_kind: each(FitKind.power_law, FitKind.weibull))
  working = work_out(Study { ..study, near_limit: limits[0], far_limit: limits[1] })
  expect not download_text("", working, fits_among(trials(working))).contains("∞")

  (some(fit), some(portions)) = (working.fit, working.portions()) else return
  profile = profile_of(fit)
  for shape in profile.shapes {
    edge = shape.edge
    expect edge.all(
      it => 0.0 <= it.x <= 1.000001 * profile.far and it.y >= 0.0 and it.y.is_finite()
    )
    var drawn = 0.0
    for i in 1..edge.size {
      drawn += (edge[i].x - edge[i - 1].x) * (edge[i].y + edge[i - 1].y) * 10_000.0
    }

    // A tail may be cut short, and the straight edges of a steep curve add a little.
    held = F64(portions.in_zone(shape.zone))
    expect drawn < 1.0 + 1.05 * held
    if shape.zone != :distant { expect drawn > 0.99 * held - 1.0 }
  }
}

type SpikyShape = Int where 21 <= it <= 99
type Gentleness = Int where 0 <= it <= 12

test "under any Weibull spike, the contours aren't huddled, and only a small portion is low" (
  shape: SpikyShape,
  gentleness: Gentleness,
) {
  (n, fall) = (F64(shape) / 100.0, 2.0 * 0.6.powi(gentleness))
  rows = [0.5, 1.0, 2.0, 4.0].map(x => (100.0 * x.pow(n - 2.0) * (-fall * x.pow(n)).exp(), x * x))
  working = work_out(study_of(rows, fit_kind: :weibull))
  (some(fit), some(portions)) = (working.fit, working.portions()) else panic("no volume")
  profile = profile_of(fit)
  [near, measured, distant] = profile.shapes.map(it => it.edge[0]) else panic("no shapes")
  expect distant.x >= profile.far / 4.0 and profile.is_tail_cut

  // Each portion starts as high as the share of the ash that it and those beyond it hold.
  total = F64(portions.total())
  expect (measured.y / near.y).is_near(F64(portions.measured + portions.distant) / total, 0.001)
  expect (distant.y / near.y).is_near(F64(portions.distant) / total, 0.001)
}

test "a steep power law's chart stops where its ash runs out" {
  working = work_out(study_of([(100.0, 100.0), (1.0, 121.0)], fit_kind: :power_law))
  expect working.fit is some(fit) and 11.0 < profile_of(fit).far < 13.0
}
