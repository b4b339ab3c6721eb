// A car in its shaft.
import ../rules/building { CarId }
import ../rules/car { Car }
import ../session
import ./layout { car_height, car_width, car_y, door_opening, roof, shaft_x }

const half_width = F64(car_width) / 2.0

pub view Cab(id: CarId, car: Car) {
  live y = car_y(car, session.lag)
  live door_width = half_width * (1.0 - door_opening(car, session.lag))

  <path class="cable" d="M{shaft_x(id)} {roof}V{@y}"/>
  <g class="cab cab-{id}" transform="translate({shaft_x(id)} {@y})">
    <rect
      class="cabin"
      x={-half_width}
      y={-car_height}
      width={car_width}
      height={car_height}
      rx="2"
    />
    <rect class="door" x={-half_width} y={-car_height} width={@door_width} height={car_height}/>
    <rect
      class="door"
      x={half_width - @door_width}
      y={-car_height}
      width={@door_width}
      height={car_height}
    />
  </g>
}
