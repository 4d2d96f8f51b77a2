// The town's clubs as bubbles, with everyone in their seats.
import ../game
import ../layout/bubbles { Bubble }
import ../layout/dragging { Drag }
import ../layout/geometry { Point }
import ../layout/scene
import ./bubble { BubbleArt }
import ./face { Face }
import ./village { Village }

const phone = "(max-width: 600px)"

var is_on_phone = Window.matches_media(phone)

task follow_window_size {
  loop {
    await Window.wait_for(["resize"])
    @is_on_phone = Window.matches_media(phone)
  }
}

live at_large =
  scene.at_large(game.town, if @is_on_phone { bubbles.tall_field } else { bubbles.wide_field })

live shown = if game.merger_meeting is some(meeting) {
  scene.at_merger(@at_large, meeting)
} else if game.revival_meeting is some(meeting) {
  scene.at_revival(@at_large, meeting)
} else {
  @at_large
}

var drag: Drag? = none

// The browser sends a click at the end of a drag, which mustn't pick the bubble as well.
var was_dragged = false

live target = if @drag is some(drag) { drag.target(@shown) } else { none }

fn grab(club: Int, event: PointerEvent) {
  @was_dragged = false
  if event.button != 0 or game.town.is_settled() { return }
  @drag = Drag { club, pointer: event.id, from: Point { x: event.client_x, y: event.client_y } }
}

fn pull(event: PointerEvent) {
  field = copy @shown.field
  if edit @drag is some(drag) and drag.pointer == event.id {
    // The field is fitted inside the element, so its tighter side sets the scale.
    units_per_pixel = max(field.width / event.width, field.height / event.height)
    drag.follow(Point { x: event.client_x, y: event.client_y }, units_per_pixel)
    @was_dragged = drag.has_moved
  }
}

fn let_go() {
  if @drag is some(drag) and @target is some(target) { game.propose(drag.club, target) }
  @drag = none
}

fn is_held(club: Int) -> Bool { @drag is some(drag) and drag.club == club and drag.has_moved }

fn dragged(centre: Point, club: Int) -> Point { centre.plus(@drag?.offset_of(club) else Point {}) }

pub view Board() {
  live field = @shown.field

  <div id="stage" class="stage">
    <Village/>
    <p class="hint">{hint()}</p>
    <svg
      class="board"
      class.in-meeting={game.is_in_meeting}
      viewBox="{-@field.width / 2.0} {-@field.height / 2.0} {@field.width} {@field.height}"
      role="group"
      aria-label="The town's clubs"
      on.pointermove={pull(event)}
      on.pointerup={let_go()}
      on.pointercancel={@drag = none}
      on.keydown.escape={@drag = none}
    >
      for bubble in @shown.bubbles key bubble.club.id { <ClubBubble bubble={bubble}/> }
      if @shown.figures.any(it => it.mood == :leaving) {
        <text class="doorway" y={scene.doorway(@field)}>"Waiting by the door"</text>
      }
      for figure in @shown.figures key figure.person.id {
        centre = dragged(figure.centre, figure.club)
        <g
          class="figure"
          class.held={is_held(figure.club)}
          style.translate="{centre.x}px {centre.y}px"
          style.scale="{figure.scale}"
          style.transition-delay="{figure.person.id % 8 * 25}ms"
        >
          <Face person={figure.person} mood={figure.mood}/>
        </g>
      }
    </svg>
  </div>
}

fn hint() -> Str {
  match game.desk {
    :motion(:merger(_)) => "Settle their differences below."
    :motion(:revival(_)) => "Consider the revival below."
    :club(_) if game.town.is_settled() => "Read about them below."
    :club(_) => "Pick a partner, or read about them below."
    :clear if game.town.is_settled() => "The verdict is below."
    :clear => "Pick two clubs to merge."
  }
}

view ClubBubble(bubble: Bubble) {
  live id = bubble.club.id
  live centre = dragged(bubble.centre, @id)

  // An element that handles both pointerdown and pointermove keeps hold of the pointer, even once
  // that has left the board. So the empty handler is needed, though it's the board that follows
  // the moves.
  <g
    class="bubble"
    class.held={is_held(@id)}
    class.target={@target == some(@id)}
    aria-hidden={bubble.scale == 0.0}
    role="button"
    tabindex={if game.is_in_meeting { -1 } else { 0 }}
    aria-label={bubble.club.label()}
    aria-pressed={game.desk == :club(@id)}
    style.translate="{@centre.x}px {@centre.y}px"
    style.scale="{bubble.scale}"
    on.pointerdown={grab(@id, event)}
    on.pointermove={}
    on.click={if not replace(edit @was_dragged, false) { game.pick(@id) }}
    on.keydown.enter={game.pick(@id)}
    on.keydown.space.prevent={game.pick(@id)}
  >
    <BubbleArt club={bubble.club}/>
  </g>
}
