// A car in its shaft.
import ../rules/building { CarId, Floor }
import ../rules/car { Car }
import ../session
import ./figure { Figure }
import ./layout { car_height, car_width, car_y, door_opening, roof, shaft_x }

const half_width = F64(car_width) / 2.0

// `offices` has the floor that each rider works on.
pub view Cab(id: CarId, car: Car, offices: List<Floor>) {
  live y = car_y(car, session.lag)
  live door_width = half_width * (1.0 - door_opening(car, session.lag))

  <path class="cable" d="M{shaft_x(id)} {roof}V{@y}"/>
  <g class="cab cab-{id}" transform="translate({shaft_x(id)} {@y})">
    <rect
      class="cabin"
      x={-half_width}
      y={-car_height}
      width={car_width}
      height={car_height}
      rx="2"
    />
    // Riders stand four abreast, and the back row is drawn first.
    for place, office in reverse offices key place {
      <g
        class="rider"
        transform="translate({F64(place % 4 * 6 + place / 4 % 2 * 2) - 10.0} {-1 - place / 4 * 6}) scale(0.9)"
      >
        <Figure office={office}/>
      </g>
    }
    <rect class="door" x={-half_width} y={-car_height} width={@door_width} height={car_height}/>
    <rect
      class="door"
      x={half_width - @door_width}
      y={-car_height}
      width={@door_width}
      height={car_height}
    />
  </g>
}
