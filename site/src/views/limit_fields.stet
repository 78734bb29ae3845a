// The power law's two limits, which she can type or leave blank.
import ../rules/power_law { End, Origin, PowerLaw }
import ../rules/typing
import ../state/desk
import ../state/selection
import ./number { Number }
import ./study_field { StudyField, turn_down }

pub view LimitFields(law: PowerLaw) {
  <div class="limits">
    for end in End.all {
      <div class.lit={selection.is_lit(:limit(end))}>
        <label class="inline">
          {label_of(end)}
          <StudyField
            inputmode="decimal"
            held={desk.study.limit(end)?.without_exponent() else ""}
            on.entry={set_limit(end, value)}
          />
        </label>
        <p role="status">
          "It’s at " <Number figure={:limit(end)}/> ", {describe(end, law.limit(end).origin)}"
        </p>
      </div>
    }
  </div>
}

fn set_limit(end: End, typed: Str) {
  limit = typing.limit(typed) catch e { return turn_down(e, subject: "The {end.name} limit") }
  desk.change(it => it.set_limit(end, limit))
}

table label_of(end: End) -> Str {
  :near => "Near limit, as √area in km"
  :far  => "Far limit, as √area in km"
}

table describe(end: End, origin: Origin) -> Str {
  _     | :typed  => "as you typed it."
  :near | :blank  => "half the innermost contour’s √area."
  :far  | :blank  => "three times the outermost contour’s √area."
  :near | :nudged => "nudged in to the innermost contour."
  :far  | :nudged => "nudged out to the outermost contour."
}
