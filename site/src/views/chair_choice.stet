// Where a merger's meeting asks who takes the chair.
import ../game
import ../rules/merger_meeting { MergerMeeting }

pub view ChairChoice(meeting: MergerMeeting) {
  <section>
    <h3 id="chair-question">"Who takes the chair?"</h3>
    <select
      aria-labelledby="chair-question"
      value={meeting.terms.chair}
      on.change={game.pick_chair(value)}
    >
      <option value="">"Whoever cares most"</option>
      for club in [meeting.first, meeting.second] {
        <optgroup label={club.label()}>
          for person in club.members { <option value="{person.id}">{person.name}</option> }
        </optgroup>
      }
    </select>
  </section>
}
