// One club's bubble, about the origin. Its members are drawn over it by the board.
import ../layout/seating
import ../rules/clubs { Club }
import ./emblem { Emblem }

pub view BubbleArt(club: Club) {
  live radius = seating.bubble_radius(club.members.size)

  // Text stands on its path, so the upper line runs along the inside of the rim and the lower one
  // along the outside.
  live upper = @radius - seating.rim_width + 5.5
  live lower = @radius - 6.0

  <g class="tint-{club.name.head.name}">
    <circle class="rim" r={@radius}/>
    <circle class="room" r={@radius - seating.rim_width}/>
    <path id="upper-{club.id}" class="guide" d="M 0 {@upper} a {@upper} {@upper} 0 1 1 0.01 0"/>
    <path
      id="lower-{club.id}"
      class="guide"
      d="M {-@lower} 0 A {@lower} {@lower} 0 0 0 {@lower} 0"
    />
    <text class="name">
      <textPath href="#upper-{club.id}" startOffset="50%">{club.label()}</textPath>
    </text>
    <text class="count">
      <textPath href="#lower-{club.id}" startOffset="50%">
        {club.members.size.with_noun("member", "members")}
      </textPath>
    </text>
    <Emblem founders={club.founders} radius={seating.emblem_radius(club.members.size)}/>
  </g>
}
