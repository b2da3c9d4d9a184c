// Draws the crew: workers, the pieces in their hands, and their vans.
import ./chain { Load, Worker }
import ./crew { Gang }
import ./parts { Miniature }
import ./scenery { picture_width }
import ./tally { Part }

const vests: List<Literal> = ["#ff7a1a", "#ff7a1a", "#b7d61c"]
const skins: List<Literal> = ["#f2c29b", "#8d5a3b", "#d9a273", "#f7d7bd", "#5f3d2a"]
const arm_length = 6.5

pub view GangAtWork(gang: Gang) {
  for worker in chain.workers(gang) {
    <Figure worker={worker} looks={gang.column + worker.number}/>
  }
  for load in chain.loads(gang) key load.piece { <Carried load={load}/> }
}

// `looks` picks the vest and the skin.
pub view Figure(worker: Worker, looks: Int) {
  live skin = skins[looks % skins.size]
  live step = (2.0 * worker.stride).to_fixed(1)
  live hands =
    "{(arm_length * worker.hands.x).to_fixed(1)} {(arm_length * worker.hands.y).to_fixed(1)}"

  <g
    class="worker"
    transform="translate({worker.at.x.to_fixed(1)} {worker.at.y.to_fixed(1)})"
    stroke-linecap="round"
    stroke-linejoin="round"
  >
    <path
      d="M -2.4 1 m 0 {@step} L -1.2 8 h 2.4 L 2.4 1"
      fill="none"
      stroke="#27365c"
      stroke-width="2.5"
    />
    <path d="M 0 9.5 v 3" stroke={vests[looks % vests.size]} stroke-width="6.5"/>
    <path d="M -2.8 9.8 h 5.6" stroke="white" stroke-width="1"/>
    <path class="arm" d="M 1 13.5 l {@hands}" stroke={@skin} stroke-width="2"/>
    <circle cy="18" r="2.9" fill={@skin}/>
    <path
      d="M -3.6 19 a 3.5 3.7 0 0 0 7 0 h 1.4 Z"
      fill="#ffd21f"
      stroke="#b98a00"
      stroke-width="0.6"
    />
  </g>
}

view Carried(load: Load) {
  live place = "translate({load.at.x.to_fixed(1)} {load.at.y.to_fixed(1)})"

  <g class="load" transform="{@place} rotate({if load.is_level { 6 } else { 82 }})">
    <Miniature part={Part.of(load.piece)}/>
  </g>
}

pub view Van(gang: Gang) {
  live spot = chain.parking_spot(gang)

  // It brakes as it comes in, and gathers speed as it leaves.
  live x = @spot.x + gang.van * gang.van.abs() * F64(picture_width + 60)

  <g class="van" transform="translate({(@x + 12.0).to_fixed(1)} {@spot.y})">
    <path
      d="M -20 2 v 17 q 0 2 2 2 h 26 l 7 -8 l 5 -2 v -9 Z"
      fill="#f7c531"
      stroke="#96740f"
      stroke-width="0.8"
    />
    <path d="M -16 9 h 15 v 8 h -15 Z l 15 8 m 0 -8 l -15 8" fill="none" stroke="#34465e"/>
    <path d="M 3 12.5 v 6 h 4 l 5.3 -6 Z" fill="#8fb8d1"/>
    for wheel in [-11, 11] {
      <circle cx={wheel} cy="2" r="2.7" fill="#d6d2c4" stroke="#33363f" stroke-width="2.6"/>
    }
  </g>
}
