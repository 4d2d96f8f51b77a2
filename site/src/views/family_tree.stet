// The family tree of the town's clubs, with a thread for each person.
import extra/zoomable { Zoomable }
import ../layout/threads { Knot, row_height }
import ../rules/town { Town, first_year }

const margin = 50.0

// `marked` is the id of a person whose thread should stand out.
pub view FamilyTree(town: Town, marked: Int? = none) {
  live weave = threads.weave(town)
  live left = -@weave.width / 2.0 - margin
  live height = F64(town.minutes.size + 1) * row_height

  <figure class="family-tree">
    <Zoomable label="The family tree">
      <svg
        viewBox="{@left} -28 {@weave.width + margin} {@height}"
        role="img"
        aria-label="The threads of {@weave.threads.size} people, running through {Set.of(town.used_names()).size} clubs"
      >
        for row in 1..=town.minutes.size {
          <path class="year-line" d="M {@left + margin} {F64(row) * row_height} h {@weave.width}"/>
          <text class="year" x={@left + 6.0} y={F64(row) * row_height + 5.0}>
            {first_year + row - 1}
          </text>
        }
        for thread in @weave.threads key thread.person.id {
          <path class="thread tint-{thread.person.founder.name}" d={thread.path()}>
            <title>{thread.person.name}</title>
          </path>
        }
        if marked is some(id) { <path class="marked" d={@weave.threads[id].path()}/> }
        for knot in @weave.knots key knot.club.id { <KnotLabel knot={knot}/> }
      </svg>
    </Zoomable>
    <figcaption>
      "Each thread is one person, in the colour of their first club."
      if marked is some(id) { " The dotted one is {@weave.threads[id].person.name}." }
    </figcaption>
  </figure>
}

// A pointer names a thread by resting on it. This does as much for a keyboard or a finger.
pub view ThreadFinder(town: Town) {
  // It's a name and not an id, since the town may change while this is showing.
  var sought = ""
  live census = town.census()
  live found = @census.first_where(it => it.name == @sought)

  <label>
    "Whose thread?"
    <select value={@found?.name else ""} on.change={@sought = value}>
      <option value="">"Nobody's"</option>
      for club in town.founding {
        <optgroup label={club.label()}>
          for person in club.members { <option value={person.name}>{person.name}</option> }
        </optgroup>
      }
    </select>
  </label>
  <FamilyTree town={town} marked={@found?.id}/>
}

view KnotLabel(knot: Knot) {
  live name = knot.club.name
  live half_height = if @name.prefix.is_empty() { 12.0 } else { 18.0 }

  <g class="knot tint-{@name.head.name}" transform="translate({knot.centre.coordinates()})">
    <rect
      x={-knot.width / 2.0}
      y={-@half_height}
      width={knot.width}
      height={2.0 * @half_height}
      rx="6"
    />
    if not @name.prefix.is_empty() { <text y="-3">"{@name.prefix} "</text> }
    <text y={@half_height - 7.5}>{@name.stem()}</text>
  </g>
}
