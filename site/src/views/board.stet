// The map of the island. It's in three layers, so that a browser can repaint one without the
// others.
import browser
import ../aim
import ../drawing/bodies { Body, Shiver }
import ../drawing/geometry { move_to, plot_center }
import ../keyboard
import ../rules/island { Plot, plots }
import ../rules/wards { Ward, WardMap }
import ../session
import ../words
import ./creatures { Creatures }
import ./scenery { Scenery }
import ./sprites { Building, Hall, House, TieStar }
import ./tips { changing_tip }

// The part of the drawing that shows.
const left = -430.0
const top = -400.0
const width = 860.0
const height = 790.0
const view_box = "{left} {top} {width} {height}"

// The one plot that the Tab key stops at. It starts in the middle.
var tab_stop: Plot = island.plot_count / 2

// The town as it stands, whatever is being previewed.
live today = session.current.town
live tie_settlers: List<Plot> = aim.poll.choosers.filter_map(chooser => chooser?.plot)

pub view Board() {
  <div class="board">
    <svg viewBox={view_box} aria-hidden="true">
      <Scenery/>
      <Creatures map={@today.map}>
        if aim.preview is some(planned) { <PencilMarks planned={planned.map}/> }
      </Creatures>
    </svg>
    <svg class="lots" viewBox={view_box} aria-hidden="true">
      for plot in plots { <Lot plot={plot}/> }
    </svg>
    <div role="group" aria-label="The island">
      for plot in plots { <PlotButton plot={plot}/> }
    </div>
  </div>
}

// Where the clerk would move the boundaries. Each plot that would change hands has a dab of its new
// ward's color.
view PencilMarks(planned: WardMap) {
  for ward in Ward.all {
    gained = plots.filter(plot => planned.owners[plot] == ward and @today.ward_of(plot) != ward)
    if gained.is_empty() { continue }
    <g class="pencil ward-{ward.name}">
      for plot in gained { <circle id="dab-{plot}" transform={move_to(plot)} r="24"/> }
      <path d={Body(planned, ward).path(Shiver {})}/>
    </g>
  }
}

view Lot(plot: Plot) {
  live stage: Literal = if @today.lots[plot] is :vacant { "planned" } else { "built" }

  <g id="lot-{plot}" transform={move_to(plot)}>
    match aim.shown_town.lots[plot] {
      :vacant => <circle class="peg" class.open={session.current.objection_to(plot) is none} r="9"/>
      :hall => <Hall leader={aim.poll.winner(@today.ward_of(plot))}/>
      :built(:house(household)) => <g class={@stage}>
        <House household={household} residents={aim.shown_town.residents_at(plot)}/>
      </g>
      :built(:building(wish)) => <g class={@stage}><Building wish={wish}/></g>
    }
    if @tie_settlers.has(plot) { <TieStar/> }
  </g>
}

view PlotButton(plot: Plot) {
  live label = if @tie_settlers.has(plot) {
    words.tie_settler(@today, aim.shown_town, plot)
  } else {
    words.lot(@today, plot)
  }

  live tip = changing_tip("plot-{plot}", if @today.lots[plot] is :vacant { none } else { @label })

  <button
    id="plot-{plot}"
    class="plain plot"
    style.left="{(plot_center(plot).x - left) / width * 100.0}%"
    style.top="{(plot_center(plot).y - top) / height * 100.0}%"
    class.open={session.can_build and session.current.objection_to(plot) is none}
    aria-label={@label}
    data-tip={@tip.text}
    on.pointerenter={if not event.touch { aim.point_at(plot) }}
    on.pointerleave={if not event.touch { aim.leave(plot) }}
    tabindex={if plot == @tab_stop { 0 } else { -1 }}
    on.focus={@tab_stop = plot}
    on.keydown={follow_arrow(plot, event)}
    on.blur={if not is_bound_for_a_plot(event.handle) { aim.leave(plot) }}
    on.click={aim.choose(plot, is_touch: event.touch)}
  ></button>
}

// A press on another plot takes the focus before its click comes, and that has to find the preview
// as the player saw it.
fn is_bound_for_a_plot(blur: EventHandle) -> Bool {
  next =
    browser.event_of(blur)?.as<FocusEvent>()?.related_target?.as<HTMLElement>() else return false
  next.id.starts_with("plot-")
}

fn follow_arrow(from: Plot, event: KeyEvent) {
  if event.alt or event.meta { return }
  next = keyboard.step(from, event.key) else return
  event.prevent_default()
  Window.focus("plot-{next}")
  aim.point_at(next)
}
