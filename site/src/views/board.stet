// The town's clubs as bubbles, with everyone in their seats.
import ../game
import ../layout/bubbles { Bubble }
import ../layout/seating
import ./bubble { BubbleArt }
import ./face { Face }
import ./village { Village }

live field = bubbles.wide_field
live placed = bubbles.arrange(game.town, @field)

pub view Board() {
  <div class="stage">
    <Village/>
    <svg
      class="board"
      viewBox="{-@field.width / 2.0} {-@field.height / 2.0} {@field.width} {@field.height}"
      role="group"
      aria-label="The town's clubs"
    >
      for bubble in @placed key bubble.club.id {
        <g
          class="bubble"
          role="button"
          tabindex="0"
          aria-label={bubble.club.label()}
          aria-pressed={game.desk == :club(bubble.club.id)}
          on.click={game.pick(bubble.club.id)}
          on.keydown.enter={game.pick(bubble.club.id)}
          on.keydown.space.prevent={game.pick(bubble.club.id)}
          style.transform="translate({bubble.centre.x}px, {bubble.centre.y}px) scale({bubble.scale})"
        >
          <BubbleArt club={bubble.club}/>
          for i, seat in seating.seats(bubble.club.members.size) key i {
            <g transform="translate({seat.coordinates()})">
              <Face person={bubble.club.members[i]} mood={:content}/>
            </g>
          }
        </g>
      }
    </svg>
  </div>
}
