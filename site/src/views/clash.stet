// One matter in dispute, with the three ways to settle it.
import ../game
import ../rules/clashes { Clash, Ruling }
import ../rules/meeting { Meeting }
import ../words/english { capitalized, listing }
import ../words/wording
import ./face { Portrait }

pub view ClashItem(meeting: Meeting, clash: Clash, number: Int) {
  <fieldset class="clash">
    <legend>"{number}. {wording.question(clash.topic)}"</legend>
    <div class="options">
      for ruling in Ruling.all {
        <Option meeting={meeting} clash={clash} number={number} ruling={ruling}/>
      }
    </div>
  </fieldset>
}

view Option(meeting: Meeting, clash: Clash, number: Int, ruling: Ruling) {
  live words = capitalized(wording.together(clash.topic, clash.outcome(ruling)))
  live obstacle = if ruling == :both { obstacle_to_compromise(meeting, clash) } else { none }
  live cost = meeting.cost_of(clash.topic, ruling)

  <label class="option keep-{ruling.name} tint-{clash.outcome(ruling)[0].founder.name}">
    <input
      type="radio"
      name="matter-{number}"
      aria-label={@words}
      aria-describedby="effect-{number}-{ruling.name}"
      checked={meeting.terms.rulings.get(clash.topic) == some(ruling)}
      disabled={@obstacle is not none}
      on.change={game.rule(clash.topic, ruling)}
    />
    <b>{@words}</b>
    if ruling != :both {
      <Supporters meeting={meeting} clash={clash} ruling={ruling}/>
    }
    <span id="effect-{number}-{ruling.name}" class="effect" class.costly={@cost > 0}>
      if @obstacle is some(reason) {
        {reason}
      } else if ruling == :both {
        "The compromise"
      } else if @cost > 0 {
        "Drives out {@cost}"
      } else {
        "Drives out nobody"
      }
    </span>
  </label>
}

view Supporters(meeting: Meeting, clash: Clash, ruling: Ruling) {
  live people = meeting.supporters(clash, ruling)
  live kept = meeting.kept()
  live names = if @people.is_empty() { "nobody" } else { listing(@people.map(it => it.name)) }

  <span
    class="supporters"
    role="img"
    aria-label="Cherished by {@names}"
    data-tip="Cherished by {@names}"
  >
    for person in @people { <Portrait person={person} mood={person.mood(@kept)}/> }
  </span>
}

fn obstacle_to_compromise(meeting: Meeting, clash: Clash) -> Text? {
  if not clash.can_compromise() { return "Three is the limit" }
  if meeting.is_compromise_spent(clash.topic) { "Compromise already used" } else { none }
}
