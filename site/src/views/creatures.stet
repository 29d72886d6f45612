// The wards as they appear on the map.
import ../aim
import ../drawing/bodies { Shiver, head_of }
import ../drawing/geometry { Point, center, plot_center }
import ../rules/island { Plot }
import ../rules/wards { Ward, WardMap }

// How much thicker a ward gets each second, on a plot that it's taking.
const creep_speed = 5.0

// Where each ward's name is written, measured from its head.
table name_offset(ward: Ward) -> (Int, Int) {
  :adder     => (80, -8)
  :bootlace  => (40, -52)
  :conger    => (34, 62)
  :dachshund => (-62, 68)
  :earthworm => (-12, -66)
}

// The children are drawn over the bodies, and under the faces.
pub view Creatures(map: WardMap, children: view()) {
  var shapes = bodies.at_rest(map)
  var shiver = Shiver {}

  task wriggle {
    restart on map

    settled = bodies.at_rest(map)
    if Window.matches_media("(prefers-reduced-motion: reduce)") {
      @shapes = settled
      return
    }

    var last_frame = await Window.next_frame()
    while @shapes != settled or @shiver.size > 0.0 {
      now = await Window.next_frame()
      seconds = (now - last_frame) / 1000.0
      last_frame = now
      bodies.creep(edit @shapes, map, creep_speed * seconds)
      @shiver.advance(seconds, is_moving: @shapes != settled)
    }
  }

  for body in @shapes key body.ward {
    <g class="ward-{body.ward.name}"><path class="body" d={body.path(@shiver)}/></g>
  }
  children()
  for ward in Ward.all { <Head ward={ward}/> }
}

view Head(ward: Ward) {
  <g class="head ward-{ward.name}" transform="translate({center(head_of(ward)).svg()})">
    <Features ward={ward}/>
    for x in [-10, 10] {
      <g class="eye">
        <circle cx={x} cy="-5" r="7.5"/>
        <circle
          class="pupil"
          cx={x}
          cy="-5"
          r="3.4"
          transform="translate({gaze(ward, aim.target).svg()})"
        />
      </g>
    }
    <text x={name_offset(ward).0} y={name_offset(ward).1}>{ward.title}</text>
  </g>
}

// The wards keep an eye on whichever plot the player is considering.
fn gaze(ward: Ward, target: Plot?) -> Point {
  plot = target else return Point { x: 0.0, y: 1.0 }
  (from, to) = (center(head_of(ward)), plot_center(plot))
  (x, y) = (to.x - from.x, to.y - from.y)
  scale = 3.2 / (x * x + y * y).sqrt()
  Point { x: x * scale, y: y * scale }
}

view Features(ward: Ward) {
  match ward {
    :adder => {
      <path class="tongue" d="M-8 12Q-22 22 -38 12m-9 3l9 -3l-5 -9"/>
      <path d="M-12 9Q0 17 12 9"/>
    }
    :bootlace => {
      <rect class="trim" x="-6" y="-50" width="12" height="24" rx="4" transform="rotate(62)"/>
      <path d="M-11 12q4 -4 7 0t7 0t7 0"/>
    }
    :conger => {
      <path class="trim" d="M-14 -26Q-4 -46 20 -42Q12 -34 16 -23Q2 -30 -14 -26Z"/>
      <path class="teeth" d="M-13 9l4 8l4 -8l5 8l5 -8l4 8l4 -8Z"/>
    }
    :dachshund => {
      <path
        class="trim"
        d="M-18 -21C-42 -22 -46 20 -33 20C-23 20 -22 -4 -18 -21ZM18 -23C42 -24 46 18 33 18C23 18 22 -6 18 -23Z"
      />
      <ellipse class="pupil" cy="8" rx="5.5" ry="4"/>
      <path d="M-9 16Q-3 21 0 12Q3 21 9 16"/>
    }
    :earthworm => <path d="M-6 10Q1 18 8 10M-12 31Q14 36 32 6M-6 41Q20 46 38 16"/>
  }
}
