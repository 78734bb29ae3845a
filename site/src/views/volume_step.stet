import ../charts/volume_chart { VolumeChart }
import ../explain/figures { Figure }
import ../explain/refusals { reason_for_no_dense_rock }
import ../rules/dense_rock { dense_rock_of }
import ../rules/fit { Fit }
import ../rules/portions { Zone }
import ../rules/typing
import ../state/desk
import ../state/selection
import ./number { Number }
import ./step { Step }
import ./study_field { StudyField, turn_down }

pub view VolumeStep(fit: Fit) {
  <Step number={3} title="Add it up" class="volume">
    <p>
      "Cut the deposit into thin rings, and multiply each one’s area by the thickness that the fit "
      "gives it. Close in, the rings are deep but small. Far out they’re a dusting, but enormous."
    </p>
    <VolumeChart fit={fit}/>
    <SumOfPortions portions={Zone.all.map(zone => Figure.portion(zone))} total={:total}/>
  </Step>
}

pub view MassStep() {
  <Step number={4} title="Weigh it" class="mass">
    <p>
      "Fallen ash is mostly air. A dry cubic metre usually weighs from 500 to 1,500 kg, so give "
      "the density that you measured."
    </p>
    <div class="big-sum">
      <CaptionedNumber label="Volume" figure={:total}/>
      <span>"×"</span>
      <label class.lit={selection.is_lit(:density)}>
        <span class="term-label">"Density in kg/m³"</span>
        <StudyField inputmode="numeric" held="{desk.study.density}" on.entry={set_density(value)}/>
      </label>
      <span>"="</span>
      <CaptionedNumber label="Mass" figure={:mass} class="outcome"/>
    </div>
    <p>
      "Eruptions are compared by their dense-rock volume, which is what the same mass would fill "
      "as solid rock."
    </p>
    <DenseRock/>
  </Step>
}

view DenseRock() {
  <div class="dense-rock">
    <div class="big-sum">
      <label class.lit={selection.is_lit(:rock_density)}>
        <span class="term-label">"Rock density in kg/m³"</span>
        <StudyField
          inputmode="numeric"
          held="{desk.study.rock_density}"
          on.entry={set_rock_density(value)}
        />
      </label>
    </div>
    if dense_rock_of(desk.current) is none {
      <p class="callout" role="status">{reason_for_no_dense_rock(desk.study)}</p>
    } else {
      <SumOfPortions
        portions={Zone.all.map(zone => Figure.dense_portion(zone))}
        total={:dense_total}
        label="As dense rock"
      />
    }
  </div>
}

fn set_density(typed: Str) {
  density = typing.density(typed) catch e { return turn_down(e) }
  desk.change(it => it.density = density)
}

fn set_rock_density(typed: Str) {
  rock_density = typing.rock_density(typed) catch e { return turn_down(e) }
  desk.change(it => it.rock_density = rock_density)
}

// There's one of `portions` for each zone. The label is the total's.
view SumOfPortions(portions: [Figure], total: Figure, label: Str = "In all") {
  <div class="big-sum">
    for i, zone in Zone.all key i {
      if i > 0 { <span>"+"</span> }
      <CaptionedNumber
        label={zone.title}
        figure={portions[i]}
        class.extrapolated={zone.is_extrapolated}
      />
    }
    <span>"="</span>
    <CaptionedNumber label={label} figure={total} class="outcome"/>
  </div>
}

view CaptionedNumber(label: Str, figure: Figure, ...div) {
  <div ...><span class="term-label">{label}</span> <Number figure={figure}/></div>
}
