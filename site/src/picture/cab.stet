// A car in its shaft.
import ../rules/building { CarId, Floor }
import ../rules/car { Car }
import ../rules/settings { Duty }
import ../state/clock
import ./layout { car_height, car_width, car_y, door_opening, roof, shaft_x }
import ./person { Person }

const half_width = F64(car_width) / 2.0

// `offices` has the floor that each rider works on.
pub view Cab(id: CarId, car: Car, duty: Duty, offices: List<Floor>) {
  live y = car_y(car, clock.lag)
  live door_width = half_width * (1.0 - door_opening(car, clock.lag))

  <path class="cable" d="M{shaft_x(id)} {roof}V{@y}"/>
  <g
    class="cab cab-{id}"
    class.unlit={duty == :out_of_service and offices.is_empty()}
    transform="translate({shaft_x(id)} {@y})"
  >
    <rect
      class="cabin"
      x={-half_width}
      y={-car_height}
      width={car_width}
      height={car_height}
      rx="2"
    />
    if duty == :movers and offices.is_empty() { <Boxes/> }
    // Riders stand four abreast, and the back row is drawn first.
    for place, office in reverse offices key place {
      <g
        class="rider"
        transform="translate({F64(place % 4 * 6 + place / 4 % 2 * 2) - 10.0} {-1 - place / 4 * 6}) scale(0.9)"
      >
        <Person office={office}/>
      </g>
    }
    <rect class="door" x={-half_width} y={-car_height} width={@door_width} height={car_height}/>
    <rect
      class="door"
      x={half_width - @door_width}
      y={-car_height}
      width={@door_width}
      height={car_height}
    />
  </g>
}

view Boxes() {
  <path class="boxes" d="M-11-1v-10h11v10zM1-1v-13h10v13zM-9-11v-8h8v8zM-5.5-11v4M6-14v5M-5-19v3"/>
}
