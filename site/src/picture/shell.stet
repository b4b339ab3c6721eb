// The parts of a tower that never move.
import ../rules/building { car_count, lobby, top_floor }
import ../words
import ./layout {
  floor_height, floor_y, ground, hue_of, landing_left, left_wall, lobby_height, office_left,
  right_wall, roof, shaft_width, shaft_x, shafts_left,
}

pub view Shell() {
  <path class="mast" d="M60 {roof}v-30m-7 10h14m-11 -6h8"/>
  <rect class="frame" x="90" y={roof - 16} width="44" height="14" rx="2"/>
  <rect
    class="frame"
    x={shafts_left - 4}
    y={roof - 30}
    width={right_wall - shafts_left + 8}
    height="30"
    rx="4"
  />
  <rect
    class="frame"
    x={left_wall - 4}
    y={roof - 5}
    width={right_wall - left_wall + 8}
    height={ground - roof + 8}
    rx="3"
  />
  for floor in lobby..=top_floor {
    tall = (if floor == lobby { lobby_height } else { floor_height }) - 2
    top = floor_y(floor) - tall
    left = if floor == lobby { office_left } else { landing_left }
    <rect class="landing" x={left} y={top} width={shafts_left - left} height={tall}/>
    <rect
      x={left_wall}
      y={top}
      width={office_left - left_wall - 1}
      height={tall}
      fill="oklch(0.76 {if floor == lobby { 0.0 } else { 0.13 }} {hue_of(floor)})"
    />
    <text class="sign" x={left_wall + 8} y={top + tall / 2 + 4}>{words.floor_sign(floor)}</text>
  }
  for id in 0..car_count {
    <rect
      class="shaft"
      x={shafts_left + id * shaft_width + 1}
      y={roof}
      width={shaft_width - 2}
      height={ground - roof}
    />
    <text class="letter" x={shaft_x(id)} y={roof - 11}>{words.letter(id)}</text>
  }
  for floor in 1..=top_floor {
    <path class="beam" d="M{shafts_left} {floor_y(floor) + 1}H{right_wall}"/>
  }
  <rect class="street" x="-2000" y={ground} width="4400" height="40"/>
}
