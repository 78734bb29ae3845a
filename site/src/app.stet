// How Much Ash Fell: an eruption's volume from its ash depths, with all of the working shown.
import icons { Icon }
import widgets/shortcuts
import widgets/tabs
import widgets/toasts
import widgets/tooltips
import ./commands { can_run, run }
import ./keys
import ./map/camera
import ./map/sketch
import ./samples/eruptions { Eruption }
import ./state/desk
import ./state/drag
import ./state/selection
import ./views/attempts { Attempts }
import ./views/contour_buttons { ContourEditor }
import ./views/contour_step { ContourStep }
import ./views/fit_step { FitStep }
import ./views/headline { Headline }
import ./views/leaving { LeavingDialog, go_to }
import ./views/margin { Margin }
import ./views/trials_step { TrialsStep }
import ./views/volume_step { MassStep, VolumeStep }

fn open(eruption: Eruption) {
  selection.clear()
  drag.cancel()
  sketch.change_eruption(desk.eruption, eruption)
  camera.zoom_out()
  desk.open(eruption)
}

view Page() {
  var listener = shortcuts.Listener()

  <div
    class="paper"
    on.keydown={if @listener.press(event, keys.bindings) is some(command) { run(command) }}
    on.pointerup={drag.finish(event)}
    on.pointercancel={drag.cancel()}
  >
    if desk.is_unsaved {
      <p class="unsaved" role="alert">
        <strong>"Your changes aren’t saved. A reload will lose work. "</strong>
        "You can download the working, or forget attempts to make room in this browser."
      </p>
    }
    <header class="masthead">
      <h1>"How Much Ash Fell"</h1>
      <p>"From ash depths to an eruption’s volume, with every step shown"</p>
    </header>
    <div class="contents">
      <tabs.Tabs
        id="eruptions"
        aria-label="Eruptions"
        items={Eruption.all}
        selected={desk.eruption}
        on.select={open(value)}
      >
        view label(eruption) { {eruption.title} }
      </tabs.Tabs>
      <HistoryButtons/>
    </div>
    <main>
      <tabs.Panel id="eruptions">
        <Article key={desk.eruption.name}/>
      </tabs.Panel>
      <Margin/>
    </main>
    <footer class="colophon">
      "The method is that of Pyle (1989), and of Fierstein and Nathenson (1992). The power law "
      "follows Bonadonna and Houghton (2005), and the Weibull curve Bonadonna and Costa (2012). "
      "Mount Orrel and its eruptions are invented."
    </footer>
    <ContourEditor/>
    <LeavingDialog/>
    <toasts.ToastList/>
    <tooltips.Tooltips/>
  </div>
}

view HistoryButtons() {
  <div class="history">
    <button class="ghost small" disabled={not can_run(:undo)} on.click={run(:undo)}>
      <Icon name={icons.undo_2}/>"Undo"
    </button>
    <button class="ghost small" disabled={not can_run(:redo)} on.click={run(:redo)}>
      <Icon name={icons.redo_2}/>"Redo"
    </button>
    <button class="ghost small" disabled={desk.is_untouched} on.click={go_to(:start)}>
      "Start over"
    </button>
  </div>
}

view Article() {
  <article>
    if desk.is_unreadable {
      <p class="callout unread" role="alert">
        <strong>"The work that’s saved in this browser can’t be read. "</strong>
        "The page has started afresh, and your next change will take its place."
      </p>
    }
    <p class="story">{desk.eruption.story()}</p>
    <Headline/>
    <ContourStep/>
    if desk.current.span() is some((from, to)) {
      <FitStep from={from} to={to}/>
      if desk.current.outcome is :volume(_) and desk.current.fit is some(fit) {
        <VolumeStep fit={fit}/>
        <MassStep/>
        <TrialsStep/>
      }
    }
    <Attempts/>
  </article>
}
