// The floor plan, which shows the walls and the furniture at any time of the day.
import icons { Icon }
import ../rules/booking { clock, closing, opening, step }
import ../rules/building { Hall }
import ../rules/floor { Space }
import ../state/playhead
import ../state/preview
import ../state/saved
import ./furniture_picture { Furniture }

const part_width = 120
const depth = 96
const aisle = 12

// More chairs than this wouldn't fit in the picture of one part.
const most_chairs = 80

pub view Plan() {
  <section class="plan" aria-label="Floor plan">
    <div class="scrubber">
      <button
        class="ghost icon small"
        aria-label="Play the day"
        data-tip="Play the day"
        aria-pressed={playhead.play.running}
        on.click={if playhead.play.running { playhead.play.stop() } else { playhead.play() }}
      >
        <Icon name={if playhead.play.running { icons.pause } else { icons.play }}/>
      </button>
      <h2>"Plan at {clock(playhead.minute)}"</h2>
      <input
        type="range"
        aria-label="Time of the plan"
        aria-valuetext={clock(playhead.minute)}
        min={opening}
        max={closing}
        step={step}
        value={playhead.minute}
        on.input={playhead.move_to(value)}
      />
    </div>
    <div class="halls">
      for hall in saved.building.halls { <HallPlan hall={hall}/> }
    </div>
  </section>
}

view HallPlan(hall: Hall) {
  live spaces = floor.spaces(hall, preview.entries, playhead.minute)
  live width = hall.parts.size * part_width

  <figure style.--parts={hall.parts.size}>
    <svg viewBox="0 0 {@width} {depth}" role="img" aria-label="Plan of {hall.name}">
      for space in @spaces key (space.room.first, space.room.last, space.layout.name) {
        <SpacePlan space={space}/>
      }
      for wall in 0..hall.parts.size - 1 {
        <g transform="translate({(wall + 1) * part_width} 0)">
          <path
            class="wall"
            class.open={not @spaces.any(it => it.room.last == wall)}
            d="M0 0 l6 6 l-12 12 l12 12 l-12 12 l12 12 l-12 12 l12 12 l-12 12 l6 6"
          />
        </g>
      }
    </svg>
    <figcaption>
      for space in @spaces key space.room.first {
        <div style.--parts={space.room.last - space.room.first + 1}>
          <b>{saved.building.name(space.room)}</b>
          <small>{describe(space, playhead.minute)}</small>
        </div>
      }
    </figcaption>
  </figure>
}

fn describe(space: Space, minute: Int) -> Text {
  held = space.holder?.booking else return "Free · {space.layout.label}"
  if held.is_setup() {
    saved.title_of(held)
  } else if minute < held.slot.start {
    "Resetting for {held.title}"
  } else {
    "{held.title} · {held.people}"
  }
}

view SpacePlan(space: Space) {
  live parts = space.room.last - space.room.first + 1
  live is_resetting =
    space.holder is some(it) and (playhead.minute < it.booking.slot.start or it.booking.is_setup())
  live people = if @is_resetting { 0 } else { space.holder?.booking.people else 0 }
  live seats = saved.building.seats(space.room, space.layout)
  live chairs = min(@seats, @parts * most_chairs)

  <g
    class="space"
    class.resetting={@is_resetting}
    class.in-use={@people > 0}
    data-layout={space.layout}
    transform="translate({space.room.first * part_width} 0)"
  >
    <rect class="floor" width={@parts * part_width} height={depth}/>
    <g transform="translate({aisle} {aisle})">
      <Furniture
        layout={space.layout}
        seats={@chairs}
        taken={(@people * @chairs).ceil_div(max(@seats, 1))}
        width={F64(@parts * part_width - 2 * aisle)}
        depth={F64(depth - 2 * aisle)}
      />
    </g>
  </g>
}
