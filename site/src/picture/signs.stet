// What the controller is doing, drawn over the shafts and the lobby.
import ../rules/building { CarId, Direction, Floor, car_count }
import ../rules/call { Call }
import ../rules/settings { Duty }
import ../words
import ./crowd { bay_left, bay_width }
import ./layout { floor_y, ground, lobby_height, roof, shaft_width, shaft_x, shafts_left }

// A lamp in a car's shaft shows that the car has been given a call at that floor.
pub data Lamp { car: CarId, floor: Floor, direction: Direction }

// A car's keypad calls share one lamp, which stands for the latest of their decisions.
pub fn lamps_for(calls: [Call]) -> Map<Lamp, Int> {
  var lamps = Map<Lamp, Int>()
  for call in calls {
    lamp = Lamp { car: call.car, floor: call.request.floor(), direction: call.request.direction() }
    lamps[lamp] = call.decision
  }

  lamps
}

// Lamps come and go too fast to hold the focus, so the keyboard picks from the inspector's log.
pub view CallLamp(lamp: Lamp, is_picked: Bool, on.pick) {
  // The up lamp is above the down lamp, and each is the mirror image of the other.
  <g
    class="lamp lamp-{lamp.car}-{lamp.floor}-{lamp.direction.name}"
    transform="translate({shaft_x(lamp.car)} {floor_y(lamp.floor) - 16}) scale(1 {lamp.direction.sign})"
    class.picked={is_picked}
    role="presentation"
    on.click={on.pick()}
  >
    <rect x="-15" y="-17" width="30" height="17" fill="transparent"/>
    <circle cy="-6" r="9"/>
    <path d="M0-12l6 9h-12z"/>
  </g>
}

pub view DutySign(id: CarId, duty: Duty) {
  match duty {
    :ordinary => {}
    :parked(floor) => <g class="parking" transform="translate({shaft_x(id)} {floor_y(floor) - 15})">
      <rect x="-8" y="-8" width="16" height="16" rx="3"/>
      <text y="4">"P"</text>
    </g>
    :movers => <ShaftBanner id={id} label="MOVERS"/>
    :out_of_service => <ShaftBanner id={id} label="OUT OF SERVICE"/>
  }
}

view ShaftBanner(id: CarId, label: Str) {
  <g class="banner">
    <rect
      x={shafts_left + id * shaft_width + 1}
      y={roof}
      width={shaft_width - 2}
      height={ground - roof}
    />
    <text y="4" transform="translate({shaft_x(id)} {(roof + ground) / 2}) rotate(-90)">
      {label}
    </text>
  </g>
}

// The places in the lobby where a keypad sends each car's group to stand.
pub view Bays() {
  for id in 0..car_count {
    <g class="bay" transform="translate({bay_left(id)} {ground - lobby_height + 4})">
      <rect width={bay_width - 1} height={lobby_height - 4} rx="2"/>
      <text x="6" y="10">{words.letter(id)}</text>
    </g>
  }
}
