// The eruptions that the page starts with. Each sample shows something different about the method.
import ../rules/study { Study }
import ./plume { Plume }

// One that's mapped is drawn over Mount Orrel's country, and the others on bare ground.
pub table Eruption | title: Str           | is_mapped: Bool {
  april            | "The April eruption" | true
  gale             | "Out to sea"         | true
  phoned_in        | "Phoned in"          | false
  last_night       | "Last night"         | true
  own              | "Your own"           | false
}

pub fn Eruption.story(self) -> Text {
  match self {
    :april => "Mount Orrel erupted for nine hours under a steady west wind, and the observatory "
      + "measured the ash within a week. The 2 cm contour was drawn in a hurry."
    :gale => "A gale carried most of this eruption over the coast. The ash had hardly begun to "
      + "thin where the contours had to stop."
    :phoned_in => "These areas were read out over a bad line, with no map. The outermost contour "
      + "was 7 millimetres thick, but somebody wrote down 7 centimetres."
    :last_night =>
      "The field teams have just come in with their readings. The contours are yours to draw."
    :own => "Bring a real eruption. Paste your readings and draw round them, or paste areas that "
      + "you already have. Nothing leaves this browser."
  }
}

pub fn Eruption.first_study(self) -> Study {
  match self {
    :april => april_study
    :gale => gale_study
    :phoned_in => phoned_in_study
    :last_night => last_night_study
    :own => Study {}
  }
}

const april_study = with_hurried_contour(Plume {
  bearing: 8.0,
  stretch: 0.73,
  profile: [
    (50.0, 7.0), (20.0, 11.8), (10.0, 14.9), (5.0, 21.3), (3.0, 27.6), (2.0, 33.0), (1.0, 43.0),
  ],
})

fn with_hurried_contour(plume: Plume) -> Study {
  var study = plume.study()
  study.set_extent(6, :drawn(plume.outline(38.5)))
  Study { ..study, density: 950 }
}

const gale = Plume {
  bearing: -4.0,
  stretch: 0.93,
  profile: [(10.0, 11.0), (8.0, 17.5), (6.0, 24.5), (5.0, 30.0)],
}

const gale_study = Study { ..gale.study(), fit_kind: :one_segment, density: 800 }

const phoned_in_study =
  from_areas([(30.0, 14.0), (15.0, 38.0), (8.0, 72.0), (3.0, 210.0), (1.5, 430.0), (7.0, 740.0)])

fn from_areas(rows: [(F64, F64)]) -> Study {
  var study = Study { density: 1100 }
  for (thickness, area) in rows { study.add(thickness, :pasted(area)) }
  study
}

const last_night = Plume {
  bearing: -14.0,
  stretch: 0.66,
  profile: [(30.0, 7.0), (6.0, 17.0), (1.0, 36.0)],
}

const last_night_study = Study { readings: last_night.readings() }
