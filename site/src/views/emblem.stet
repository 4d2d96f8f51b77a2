// A founding club has a device, and a merged club quarters those of all its founders.
import icons { Icon }
import ../layout/geometry { Point, on_circle }
import ../rules/founders { Founder }

// A disc about the origin, with a wedge for each founder.
pub view Emblem(founders: [Founder], radius: F64) {
  live share = 1.0 / F64(founders.size)
  live reach = radius
    * if founders.size == 1 { 0.0 } else { min(0.68, 0.42 + 0.04 * F64(founders.size)) }
  live size = radius * if founders.size == 1 { 1.3 } else { 1.1 / F64(founders.size).sqrt() }

  <g class="emblem">
    for i, founder in founders key founder {
      start = F64(i) * @share
      <g class="quarter tint-{founder.name}" data-founder={founder.name}>
        if founders.size == 1 {
          <circle class="field" r={radius}/>
        } else {
          <path class="field" d={wedge(radius, start, start + @share)}/>
        }
        <Device founder={founder} centre={on_circle(@reach, start + @share / 2.0)} size={@size}/>
      </g>
    }
  </g>
}

fn wedge(radius: F64, from: F64, to: F64) -> Text {
  "M 0 0 L {on_circle(radius, from).coordinates()} A {radius} {radius} 0 0 1 {on_circle(radius, to).coordinates()} Z"
}

// The emblem as a small picture of its own, to go beside some text.
pub view Seal(founders: [Founder]) {
  <svg class="seal" viewBox="-20 -20 40 40" aria-hidden="true">
    <Emblem founders={founders} radius={20.0}/>
  </svg>
}

view Device(founder: Founder, centre: Point, size: F64) {
  <g
    class="device"
    transform="translate({centre.coordinates()}) scale({size / 24.0}) translate(-12 -12)"
  >
    match founder {
      :bowlers => <path d={wood_and_jack}/>
      :beekeepers => <path d={skep}/>
      :ringers => <Icon name={icons.bell}/>
      :anglers => <Icon name={icons.fish}/>
      :dancers => <Icon name={icons.flower}/>
      :players => <Icon name={icons.drama}/>
      :swimmers => <Icon name={icons.waves_ladder}/>
      :growers => <Icon name={icons.sprout}/>
      :gazers => <Icon name={icons.telescope}/>
      :bandsmen => <Icon name={icons.drum}/>
      :masters => <Icon name={icons.chess_knight}/>
      :fanciers => <Icon name={icons.bird}/>
    }
  </g>
}

// The icon set has nothing for these two, so they're drawn to match it.
const wood_and_jack =
  "M 10 4 a 8 8 0 1 0 0.01 0 M 8 8.5 a 2.5 3.5 0 1 0 0.01 0 M 20.5 17.5 a 1.6 1.6 0 1 0 0.01 0"

const skep = "M 2 21 H 22 M 4 21 C 3 9 7 3 12 3 S 21 9 20 21 M 7 7.5 H 17 M 5 12 H 19 M 9.5 21 v -2 a 2.5 2.5 0 0 1 5 0 v 2"
