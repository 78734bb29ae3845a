// How Much Ash Fell: an eruption's volume from its ash depths, with all of the working shown.
import widgets/tabs
import widgets/tooltips
import ./samples/eruptions { Eruption }
import ./state/desk
import ./state/selection
import ./views/headline { Headline }
import ./views/margin { Margin }

fn open(eruption: Eruption) {
  selection.clear()
  desk.open(eruption)
}

view Page() {
  <div class="paper">
    <header class="masthead">
      <h1>"How Much Ash Fell"</h1>
      <p>"From ash depths to an eruption’s volume, with every step shown"</p>
    </header>
    <div class="contents">
      <tabs.Tabs
        id="eruptions"
        aria-label="Eruptions"
        items={Eruption.all}
        selected={desk.eruption}
        on.select={open(value)}
      >
        view label(eruption) { {eruption.title} }
      </tabs.Tabs>
    </div>
    <main>
      <tabs.Panel id="eruptions">
        <Article key={desk.eruption.name}/>
      </tabs.Panel>
      <Margin/>
    </main>
    <footer class="colophon">
      "The method is that of Pyle (1989), and of Fierstein and Nathenson (1992). "
      "Mount Orrel and its eruptions are invented."
    </footer>
    <tooltips.Tooltips/>
  </div>
}

view Article() {
  <article>
    <p class="story">{desk.eruption.story()}</p>
    <Headline/>
  </article>
}
