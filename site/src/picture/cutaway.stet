// The drawing of one tower.
import ../rules/building { car_count }
import ../rules/day { Side }
import ../session
import ./cab { Cab }
import ./layout
import ./shell { Shell }

pub view Cutaway(side: Side) {
  tower = session.study.day.tower(side)

  <svg
    viewBox="0 0 {layout.width} {layout.height}"
    preserveAspectRatio="xMidYMax meet"
    role="img"
    aria-label="{side.label}, cut away to show its cars"
  >
    <Shell/>
    for id in 0..car_count { <Cab id={id} car={tower.cars[id]}/> }
  </svg>
}
