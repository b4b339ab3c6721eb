// The drawing of one tower.
import ../rules/building { car_count, lobby }
import ../rules/day { Side }
import ../state/inspection
import ../state/session
import ./cab { Cab }
import ./crowd
import ./layout
import ./people { Leavers, Office, Waiting }
import ./shell { Shell }
import ./signs { Bays, CallLamp, DutySign, lamps_for }

pub view Cutaway(side: Side) {
  tower = session.study.day.tower(side)
  settings = tower.controller.settings

  <svg
    viewBox="0 0 {layout.width} {layout.height}"
    preserveAspectRatio="xMidYMax meet"
    role="img"
    aria-label="{side.label}, cut away to show its cars"
  >
    <Shell/>
    if settings.method == :keypads { <Bays/> }
    for floor, people in crowd.office_counts(tower) key floor {
      if floor != lobby { <Office floor={floor} people={people}/> }
    }
    for id in 0..car_count {
      offices = tower.cars[id].riders.map(rider => crowd.office_for(rider.journey, tower))
      <DutySign id={id} duty={settings.duties[id]}/>
      <Cab id={id} car={tower.cars[id]} duty={settings.duties[id]} offices={offices}/>
    }
    for lamp, decision in lamps_for(tower.controller.calls) {
      is_picked = inspection.side == side and inspection.picked_decision == decision
      <CallLamp lamp={lamp} is_picked={is_picked} on.pick={inspection.inspect(side, decision)}/>
    }
    <Leavers leavers={crowd.leavers(tower)}/>
    for queue in crowd.queues(tower) key (queue.floor, queue.car) { <Waiting queue={queue}/> }
  </svg>
}
