// The map of the island. It's in three layers, so that a browser can repaint one without the
// others.
import ../drawing/geometry { coastline, move_to, plot_center }
import ../rules/election
import ../rules/island { Plot, plots }
import ../session
import ../words
import ./creatures { Creatures }
import ./sprites { Building, Hall, House }

// The part of the drawing that shows.
const left = -430.0
const top = -400.0
const width = 860.0
const height = 790.0
const view_box = "{left} {top} {width} {height}"

live town = session.current.town
live poll = election.hold(@town)

pub view Board() {
  <div class="board">
    <svg viewBox={view_box} aria-hidden="true">
      <path class="ripple" d={coastline(84.0)}/>
      <path class="shallows" d={coastline(66.0)}/>
      <path class="beach" d={coastline(46.0)}/>
      <Creatures map={@town.map}/>
    </svg>
    <svg class="lots" viewBox={view_box} aria-hidden="true">
      for plot in plots { <Lot plot={plot}/> }
    </svg>
    <div role="group" aria-label="The island">
      for plot in plots { <PlotButton plot={plot}/> }
    </div>
  </div>
}

view Lot(plot: Plot) {
  <g id="lot-{plot}" transform={move_to(plot)}>
    match @town.lots[plot] {
      :vacant => <circle class="peg" class.open={session.current.objection_to(plot) is none} r="9"/>
      :hall => <Hall leader={@poll.winner(@town.ward_of(plot))}/>
      :built(:house(household)) => <g class="built">
        <House household={household} residents={@town.residents_at(plot)}/>
      </g>
      :built(:building(wish)) => <g class="built"><Building wish={wish}/></g>
    }
  </g>
}

view PlotButton(plot: Plot) {
  <button
    id="plot-{plot}"
    class="plain plot"
    style.left="{(plot_center(plot).x - left) / width * 100.0}%"
    style.top="{(plot_center(plot).y - top) / height * 100.0}%"
    class.open={session.current.objection_to(plot) is none}
    aria-label={words.lot(@town, plot)}
    on.click={session.place(plot)}
  ></button>
}
