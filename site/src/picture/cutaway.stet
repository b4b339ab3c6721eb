// The drawing of one tower.
import ../rules/building { car_count, lobby }
import ../rules/day { Side }
import ../session
import ./cab { Cab }
import ./crowd
import ./layout
import ./people { Leavers, Office, Waiting }
import ./shell { Shell }

pub view Cutaway(side: Side) {
  tower = session.study.day.tower(side)

  <svg
    viewBox="0 0 {layout.width} {layout.height}"
    preserveAspectRatio="xMidYMax meet"
    role="img"
    aria-label="{side.label}, cut away to show its cars"
  >
    <Shell/>
    for floor, people in crowd.office_counts(tower) key floor {
      if floor != lobby { <Office floor={floor} people={people}/> }
    }
    for id in 0..car_count {
      offices = tower.cars[id].riders.map(rider => crowd.office_for(rider.journey, tower))
      <Cab id={id} car={tower.cars[id]} offices={offices}/>
    }
    <Leavers leavers={crowd.leavers(tower)}/>
    for queue in crowd.queues(tower) key (queue.floor, queue.car) { <Waiting queue={queue}/> }
  </svg>
}
