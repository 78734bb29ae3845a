// Finding each of the plot's notes a spot where it hides nothing. Distances are in pixels.
import ../explain/figures { value_of }
import ../rules/fit { Fit }
import ../rules/geometry { Point, distance, point }
import ../state/desk
import ../state/layout
import ./axes { bottom, dot_spot, halo_radius, label_spot, label_width, letter_width, top }
import ./parts { note_width }
import ./plot_notes { Note }
import ./room { Patch, first_clear }

const note_height = 40.0

// A note's numbers are bold, so they're wider than its words.
const bold_letter_width = 9.0

// The segments' notes have much the same few words, so they're all allowed the same room for them.
const segment_words_width = 120.0

// Picks a spot for each note that's clear of the dots, their labels and the notes after it, or none
// if it has no such spot.
pub fn spots_for(notes: [Note], fit: Fit) -> List<Point?> {
  var spots = List<Point?>()
  var taken = desk.study.contours.flat_map(contour => [
    Patch.around(dot_spot(contour), halo_radius, halo_radius),
    Patch.around(label_spot(contour, fit) - point(0.0, 4.0), label_width(contour) / 2.0 + 2.0, 9.0),
  ])
  for note in notes.reversed() {
    found = first_clear(places_for(note, fit), taken)
    if found is some(patch) { taken.push(patch) }
    spots.insert(0, found.map(it => point(it.left, it.bottom)))
  }

  spots
}

// Where a note could go: just above the fit at its x, or else higher up or a little way along it.
// The nearest come first.
fn places_for(note: Note, fit: Fit) -> List<Patch> {
  width = max(note_width, text_width(note))

  var corners = List<Point>()
  for pixels in -120..=120 by 20 {
    var corner = spot_above(max(note.x + F64(pixels) * axes.across.per_pixel(), 0.0), note, fit)
    corner.x = min(corner.x, layout.width - width)
    while corner.y >= top + note_height {
      corners.push(corner)
      corner.y -= 4.0
    }
  }

  wanted = spot_above(note.x, note, fit)
  corners.sorted_by(it => distance(it, wanted)).map(it => {
    Patch { left: it.x, right: it.x + width, top: it.y - note_height, bottom: it.y }
  })
}

fn text_width(note: Note) -> F64 {
  var letters = 0, bold_letters = 0
  for term in note.terms {
    match term {
      :words(words) => letters += words.char_count()
      :number(figure) =>
        bold_letters += value_of(desk.current, figure)?.shown.text().char_count() else 0
    }
  }

  for_words = if note.line is none {
    10.0 + letter_width * F64(letters)
  } else {
    segment_words_width
  }

  for_words + bold_letter_width * F64(bold_letters)
}

// A fit that rises has to be cleared at the note's far end.
fn spot_above(x: F64, note: Note, fit: Fit) -> Point {
  highest = max(y_under(x, note, fit), y_under(x + 180.0 * axes.across.per_pixel(), note, fit))
  point(axes.across.at(x) + 14.0, (axes.up.at(highest) - 10.0).clamp(top + note_height, bottom))
}

fn y_under(x: F64, note: Note, fit: Fit) -> F64 {
  if note.line is some(line) { return line.y_at(x) }

  // The Weibull curve has no thickness at the vent itself.
  fit.y_at(max(x, axes.across.per_pixel()))
}
