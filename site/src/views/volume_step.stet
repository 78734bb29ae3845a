import ../charts/volume_chart { VolumeChart }
import ../explain/figures { Figure }
import ../rules/model { Model }
import ../rules/portions { Zone }
import ../state/desk
import ../state/selection
import ./number { Number }
import ./step { Step }

pub view VolumeStep(model: Model) {
  <Step number={3} title="Add it up" class="volume">
    <p>
      "Cut the deposit into thin rings, and multiply each one’s area by the thickness that the fit "
      "gives it. Close in, the rings are deep but small. Far out they’re a dusting, but enormous."
    </p>
    <VolumeChart model={model}/>
    <div class="big-sum">
      for i, zone in Zone.all key i {
        if i > 0 { <span>"+"</span> }
        <Term label={zone.title} figure={:portion(zone)} class.extrapolated={zone.is_extrapolated}/>
      }
      <span>"="</span>
      <Term label="In all" figure={:total} class="outcome"/>
    </div>
  </Step>
}

pub view MassStep() {
  <Step number={4} title="Weigh it" class="mass">
    <p>
      "Fallen ash is mostly air. A dry cubic metre usually weighs from 500 to 1,500 kg, so give "
      "the density that you measured."
    </p>
    <div class="big-sum">
      <Term label="Volume" figure={:total}/>
      <span>"×"</span>
      <label class.lit={selection.is_lit(:density)}>
        <span class="term-label">"Density in kg/m³"</span>
        <input
          inputmode="numeric"
          value={desk.study.density}
          on.change={desk.change(it => it.density = value)}
        />
      </label>
      <span>"="</span>
      <Term label="Mass" figure={:mass} class="outcome"/>
    </div>
  </Step>
}

view Term(label: Str, figure: Figure, ...div) {
  <div ...><span class="term-label">{label}</span> <Number figure={figure}/></div>
}
