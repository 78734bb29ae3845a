// The break between the segments, which can be dragged, or moved by the arrow keys.
import ../rules/printing { round_step, significant }
import ../rules/segments { break_stops }
import ../state/desk
import ../state/drag
import ./scale { Scale }

pub view BreakHandle(x: F64, across: Scale, top: F64, bottom: F64) {
  var grabbed_at = 0.0
  live stops = break_stops(desk.current.points) else (x, x)

  // Rounds to about a pixel, so that the break is a number that can be written down and used again.
  fn settle(wanted: F64) -> F64 {
    step = round_step(across.per_pixel())
    ((wanted / step).round() * step).clamp(@stops.0, @stops.1)
  }

  fn follow(event: PointerEvent) {
    offset = drag.travel(event) else return
    place = settle(@grabbed_at + offset.x * across.per_pixel())
    desk.preview(it => it.chosen_break = place)
  }

  fn press(event: KeyEvent) {
    step = round_step(5.0 * across.per_pixel())
    place = match event.key {
      "ArrowLeft" | "ArrowDown" => settle(x - step)
      "ArrowRight" | "ArrowUp" => settle(x + step)
      "Home" => @stops.0
      "End" => @stops.1
      else => return
    }

    event.prevent_default()
    desk.change(it => it.chosen_break = place)
  }

  <g
    class="break"
    transform="translate({across.at(x)} {top})"
    role="slider"
    tabindex="0"
    aria-label="Break between the segments"
    aria-valuemin={@stops.0}
    aria-valuemax={@stops.1}
    aria-valuenow={x}
    aria-valuetext="{significant(x)} km"
    on.pointerdown={if drag.start(event) { @grabbed_at = x }}
    on.pointermove={follow(event)}
    on.keydown={press(event)}
  >
    <rect class="reach" x="-12" width="24" height={bottom - top}/>
    <line y2={bottom - top}/>
    <rect class="grip" x="-38" y="-24" width="76" height="24" rx="12"/>
    <text y="-8">"‹ Break ›"</text>
  </g>
}
