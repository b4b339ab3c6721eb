// People at their desks, waiting for a car, and walking away from one.
import ../rules/building { Floor, lobby }
import ../rules/workday { people_per_floor }
import ../state/clock
import ./crowd { Leaver, Queue, walking_seconds }
import ./person as figure { Person }
import ./layout { floor_height, floor_y, landing_left, office_left, shaft_x }

const desks = 5

// Each desk stands for a share of the floor's people, and the lights are on while anyone is in.
pub view Office(floor: Floor, people: Int) {
  <g
    class="office office-{floor}"
    class.lit={people > 0}
    transform="translate({office_left} {floor_y(floor)})"
  >
    <rect
      class="room"
      y={2 - floor_height}
      width={landing_left - office_left - 2}
      height={floor_height - 2}
    />
    for desk in 0..desks {
      <g transform="translate({8 + desk * 20} 0)">
        <rect class="window" x="-3" y="-28" width="16" height="11" rx="1"/>
        <path class="desk" d="M3 0v-7h10v7h-1v-5.5h-8v5.5zM7.5-7v-1.5h-2v-5h6v5h-2v1.5z"/>
        if desk * people_per_floor < people * desks {
          <g class="worker" transform="scale(0.85)"><Person office={floor}/></g>
        }
      </g>
    }
  </g>
}

pub view Waiting(queue: Queue) {
  shown = min(queue.people.size, queue.room())

  <g class="queue-{queue.floor} group-{queue.car else -1}">
    for place, person in reverse queue.people[..shown] {
      (x, y) = queue.spot(place)
      <g class="waiter" style.translate="{x}px {y}px"><Person office={person.office}/></g>
    }
    if shown < queue.people.size {
      <text
        class="overflow"
        x={queue.front() - 1}
        y={floor_y(queue.floor) - (if queue.floor == lobby { 41 } else { 24 })}
      >
        "+{queue.people.size - shown}"
      </text>
    }
  </g>
}

pub view Leavers(leavers: List<Leaver>) {
  for leaver in leavers {
    progress = (F64(leaver.seconds_ago + 1) - clock.lag) / F64(walking_seconds)
    exit = F64(if leaver.floor == lobby { office_left } else { landing_left })
    x = shaft_x(leaver.car) * (1.0 - progress) + exit * progress
    <g
      class="leaver"
      transform="translate({x} {floor_y(leaver.floor)})"
      opacity={min(0.9, 3.0 * (1.0 - progress))}
    >
      <Person office={leaver.office}/>
    </g>
  }
}
