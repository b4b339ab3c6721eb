// One person, who stands at the origin and wears the color of the floor that they work on.
import ../rules/building { Floor }
import ./layout { hue_of }

pub view Person(office: Floor) {
  <path
    d="M-2.2 0v-4h-.8v-5a2 2 0 0 1 2-2h2a2 2 0 0 1 2 2v5h-.8v4zM0-11.4a2.3 2.3 0 1 1 .01 0z"
    fill="oklch(0.68 0.17 {hue_of(office)})"
    stroke="#1c2333"
    stroke-width="0.6"
  />
}
