// One matter in dispute, with the three ways to settle it. At a revival, that's what to give up.
import ../game
import ../rules/clashes { Clash, Ruling }
import ../rules/merger_meeting { MergerMeeting }
import ../rules/people { Person }
import ../rules/revival_meeting { RevivalMeeting }
import ../rules/traditions { Tradition }
import ../words/english { capitalized, listing }
import ../words/wording
import ./face { Portrait }

pub view ClashItem(meeting: MergerMeeting, clash: Clash, number: Int) {
  <fieldset class="clash">
    <legend>"{number}. {wording.question(clash.topic)}"</legend>
    <div class="options">
      for ruling in Ruling.all {
        <Option meeting={meeting} clash={clash} number={number} ruling={ruling}/>
      }
    </div>
  </fieldset>
}

view Option(meeting: MergerMeeting, clash: Clash, number: Int, ruling: Ruling) {
  live words = capitalized(wording.together(clash.topic, clash.outcome(ruling)))
  live obstacle = if ruling == :both { obstacle_to_compromise(meeting, clash) } else { none }
  live cost = meeting.cost_of(clash.topic, ruling)
  live share = meeting.share_of(clash.topic, ruling)

  <label class="option keep-{ruling.name} tint-{clash.outcome(ruling)[0].founder.name}">
    <input
      type="radio"
      name="matter-{number}"
      aria-label={@words}
      aria-describedby="effect-{number}-{ruling.name}"
      checked={meeting.terms.rulings.get(clash.topic) == some(ruling)}
      disabled={@obstacle is not none}
      on.change={game.rule(clash.topic, ruling)}
    />
    <b>{@words}</b>
    if ruling != :both {
      <Supporters people={meeting.supporters(clash, ruling)} kept={meeting.kept()}/>
    }
    <span id="effect-{number}-{ruling.name}" class="effect" class.costly={@cost + @share > 0}>
      if @obstacle is some(reason) {
        {reason}
      } else if ruling == :both {
        "The compromise"
      } else {
        {toll(@cost, share: @share)}
      }
    </span>
  </label>
}

pub view GivingUp(meeting: RevivalMeeting) {
  <fieldset class="clash">
    <legend>"Three is the limit. Which is to be given up?"</legend>
    <div class="options three">
      for tradition in meeting.choices() key tradition {
        <Sacrifice meeting={meeting} tradition={tradition}/>
      }
    </div>
  </fieldset>
}

view Sacrifice(meeting: RevivalMeeting, tradition: Tradition) {
  live words = "Give up {wording.keepsake(tradition)}"
  live cost = meeting.cost_of(tradition)

  <label class="option tint-{tradition.founder.name}">
    <input
      type="radio"
      name="given-up"
      aria-label={@words}
      aria-describedby="effect-{tradition.founder.name}"
      checked={meeting.plan.given_up == some(tradition)}
      on.change={game.give_up(tradition)}
    />
    <b>{@words}</b>
    <Supporters people={meeting.supporters(tradition)} kept={meeting.kept()}/>
    <span id="effect-{tradition.founder.name}" class="effect" class.costly={@cost > 0}>
      {toll(@cost)}
    </span>
  </label>
}

fn toll(cost: Int, share: Int = 0) -> Text {
  match (cost, share) {
    (0, 0) => "Drives out nobody"
    (_, 0) => "Drives out {cost}"
    (0, _) => "Helps drive out {share}"
    else => "Drives out {cost}, and helps drive out {share}"
  }
}

view Supporters(people: [Person], kept: [Tradition]) {
  live names = if people.is_empty() { "nobody" } else { listing(people.map(it => it.name)) }

  <span
    class="supporters"
    role="img"
    aria-label="Cherished by {@names}"
    data-tip="Cherished by {@names}"
  >
    for person in people { <Portrait person={person} mood={person.mood(kept)}/> }
  </span>
}

fn obstacle_to_compromise(meeting: MergerMeeting, clash: Clash) -> Text? {
  if not clash.can_compromise() { return "Three is the limit" }
  if meeting.is_compromise_spent(clash.topic) { "Compromise already used" } else { none }
}
