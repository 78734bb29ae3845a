// Why a working has no volume, or none as dense rock.
import ../rules/study { Study }
import ../rules/working { Refusal, Working }

pub fn reason_for(working: Working, refusal: Refusal) -> Text {
  outer = working.segments()?.outermost().side.title else "curve"
  is_power_law = working.fit is some(:power_law(_))
  match refusal {
    :too_few_contours =>
      "It takes at least two contours of different areas to fit a line. Draw some "
        + "on the map, paste their areas, or restore any that you dropped."
    :too_few_for_weibull =>
      "The Weibull curve needs four contours of different areas. Draw some on the map, paste "
        + "their areas, or restore any that you dropped."
    :does_not_thin if is_power_law =>
      "The power law doesn’t thin with distance, since its m isn’t above zero. Check the "
        + "contours, and correct or drop any that you doubt."
    :does_not_thin =>
      "The {outer} doesn’t thin with distance. Followed outward, its ash would never "
        + "run out, so the volume would be infinite. Check its contours, and correct or drop "
        + "any that you doubt."
    :contours_do_not_thin =>
      "The contours at or beyond the break, fitted by themselves, don’t thin with distance. The "
        + "outer segment slopes down only because it has to meet the inner one. Check those "
        + "contours, and correct or drop any that you doubt."
    :never_runs_out =>
      "The line behind the Weibull curve doesn’t fall. Followed outward, its ash would never run "
        + "out, so the volume would be infinite. Check the contours, or try another fit."
    :unsettled =>
      "The best n is 0.20, the smallest that’s tried, so the contours don’t settle the Weibull "
        + "curve. Check the contours, or try another fit."
    :too_large(:near) if is_power_law =>
      "The power law puts over 100,000 km³ of ash inside the innermost contour, which is far more "
        + "than any known eruption. Check its near limit and the units, and look for two "
        + "contours of almost the same area."
    :too_large(:distant) if is_power_law =>
      "The power law puts over 100,000 km³ of ash between the last contour and its far limit, "
        + "which is far more than any known eruption. Check that limit, and the contours."
    :too_large(:distant) =>
      "The {outer} thins so slowly that over 100,000 km³ would lie beyond the "
        + "last contour, which is far more than any known eruption. Check its contours."
    :too_large(_) => "The fit puts over 100,000 km³ of ash inside the contours, which is far more "
      + "than any known eruption. Check the units, and look for two contours of almost the "
      + "same area."
    :too_small => "These contours hold only about a cubic metre of ash, or less. Check that the "
      + "thicknesses are in cm and the areas in km²."
  }
}

// For a row of a table, which has no room for the whole reason.
pub table reason_in_brief(refusal: Refusal) -> Str {
  :too_few_contours     => "too few contours"
  :does_not_thin        => "it doesn’t thin"
  :contours_do_not_thin => "its outer contours don’t thin"
  :too_few_for_weibull  => "it needs four areas"
  :never_runs_out       => "its line doesn’t fall"
  :unsettled            => "n is 0.20, so the contours don’t settle it"
  :too_large(_)         => "impossibly large"
  :too_small            => "too small to count"
}

// Why a study that has a volume has none as dense rock.
pub fn reason_for_no_dense_rock(study: Study) -> Text {
  "There’s no dense-rock volume, since the ash, at {study.density.with_commas()} kg/m³, is denser "
    + "than the rock, at {study.rock_density.with_commas()} kg/m³. Ash is rock and air, so it "
    + "can’t be. Check both densities."
}
