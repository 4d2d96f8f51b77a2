// One matter in dispute at a merger, with the three ways to settle it.
import ../game
import ../rules/clashes { Clash, Ruling }
import ../rules/merger_meeting { MergerMeeting }
import ../words/english { capitalized }
import ../words/wording
import ./choice { Answer, Question, Supporters, toll }

pub view ClashItem(meeting: MergerMeeting, clash: Clash, number: Int) {
  <Question words="{number}. {wording.question(clash.topic)}">
    for ruling in Ruling.all {
      <RulingAnswer meeting={meeting} clash={clash} number={number} ruling={ruling}/>
    }
  </Question>
}

view RulingAnswer(meeting: MergerMeeting, clash: Clash, number: Int, ruling: Ruling) {
  live outcome = clash.outcome(ruling)
  live obstacle = if ruling == :both { obstacle_to_compromise(meeting, clash) } else { none }
  live drives_out = meeting.drives_out_count(clash.topic, ruling)
  live helps_drive_out = meeting.helps_drive_out_count(clash.topic, ruling)
  live effect = if ruling == :both {
    @obstacle else "The compromise"
  } else {
    toll(@drives_out, helps_drive_out: @helps_drive_out)
  }

  <Answer
    class="keep-{ruling.name}"
    words={capitalized(wording.together(clash.topic, @outcome))}
    tint={@outcome[0].founder}
    group="matter-{number}"
    effect_id="effect-{number}-{ruling.name}"
    effect={@effect}
    is_costly={@drives_out + @helps_drive_out > 0}
    is_chosen={meeting.terms.rulings.get(clash.topic) == some(ruling)}
    is_barred={@obstacle is not none}
    on.choose={game.rule(clash.topic, ruling)}
  >
    if ruling != :both {
      <Supporters people={meeting.supporters(clash, ruling)} kept={meeting.kept()}/>
    }
  </Answer>
}

fn obstacle_to_compromise(meeting: MergerMeeting, clash: Clash) -> Text? {
  if not clash.can_compromise() { return "Three is the limit" }
  if meeting.is_compromise_spent(clash.topic) { "Compromise already used" } else { none }
}
