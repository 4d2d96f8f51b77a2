// The town's clubs as bubbles, with everyone in their seats.
import ../game
import ../layout/bubbles { Bubble }
import ../layout/scene
import ./bubble { BubbleArt }
import ./face { Face }
import ./village { Village }

const phone = "(max-width: 600px)"

var is_on_phone = Window.matches_media(phone)

task follow_window_size {
  loop {
    await Window.wait_for(["resize"])
    @is_on_phone = Window.matches_media(phone)
  }
}

live at_large =
  scene.at_large(game.town, if @is_on_phone { bubbles.tall_field } else { bubbles.wide_field })

live shown = if game.meeting is some(meeting) {
  scene.in_meeting(@at_large, meeting)
} else {
  @at_large
}

pub view Board() {
  live field = @shown.field

  <div class="stage">
    <Village/>
    <svg
      class="board"
      class.in-meeting={game.meeting is not none}
      viewBox="{-@field.width / 2.0} {-@field.height / 2.0} {@field.width} {@field.height}"
      role="group"
      aria-label="The town's clubs"
    >
      for bubble in @shown.bubbles key bubble.club.id { <ClubBubble bubble={bubble}/> }
      if @shown.figures.any(it => it.mood == :leaving) {
        <text class="doorway" y={scene.doorway(@field)}>"Waiting by the door"</text>
      }
      for figure in @shown.figures key figure.person.id {
        <g
          class="figure"
          style.translate="{figure.centre.x}px {figure.centre.y}px"
          style.scale="{figure.scale}"
          style.transition-delay="{figure.person.id % 8 * 25}ms"
        >
          <Face person={figure.person} mood={figure.mood}/>
        </g>
      }
    </svg>
  </div>
}

view ClubBubble(bubble: Bubble) {
  live id = bubble.club.id

  <g
    class="bubble"
    aria-hidden={bubble.scale == 0.0}
    role="button"
    tabindex={if game.meeting is none { 0 } else { -1 }}
    aria-label={bubble.club.label()}
    aria-pressed={game.desk == :club(@id)}
    style.translate="{bubble.centre.x}px {bubble.centre.y}px"
    style.scale="{bubble.scale}"
    on.click={game.pick(@id)}
    on.keydown.enter={game.pick(@id)}
    on.keydown.space.prevent={game.pick(@id)}
  >
    <BubbleArt club={bubble.club}/>
  </g>
}
