// The meeting at which two clubs settle their differences.
import ../game
import ../rules/deadlock
import ../rules/merger { Side }
import ../rules/merger_meeting { MergerMeeting }
import ../rules/traditions { Occasion }
import ./agenda { Agenda }
import ./chair_choice { ChairChoice }
import ./clash { ClashItem }
import ./custom { TracedCustom }

pub view MergerAgenda(meeting: MergerMeeting) {
  live clashes = meeting.agenda()

  <Agenda
    title="The {meeting.first.label()} and the {meeting.second.label()}"
    leavers={meeting.leavers()}
    kept={meeting.kept()}
    forecast={forecast(meeting)}
    can_carry={meeting.objection() is none}
  >
    <section>
      <h3>"Matters in dispute"</h3>
      <p class="advice">
        if @clashes.is_empty() {
          "There are none. The Secretary has checked twice."
        } else {
          "The faces show who cares. You may keep both ways on one matter only."
        }
      </p>
      for i, clash in @clashes {
        <ClashItem meeting={meeting} clash={clash} number={i + 1}/>
      }
    </section>
    <section>
      <h3>"The name"</h3>
      <NameChoice meeting={meeting}/>
    </section>
    <ChairChoice meeting={meeting}/>
    <section class="fusions">
      <h3>"Customs, as they would fuse"</h3>
      for occasion in Occasion.all { <TracedCustom custom={meeting.agreed_custom(occasion)}/> }
    </section>
  </Agenda>
}

view NameChoice(meeting: MergerMeeting) {
  live used = game.town.used_names()
  live names = Side.all.map(side => merger.society_name(meeting.first, meeting.second, side, @used))

  <div class="names" role="radiogroup" aria-label="The name">
    for i, side in Side.all key side {
      // A club and its own splinter splice the same way round.
      if i > 0 and @names[i] == @names[0] { continue }
      <label>
        <input
          type="radio"
          name="named-after"
          checked={meeting.terms.named_after == side}
          on.change={game.name_after(side)}
        />
        "The {@names[i].label()}"
      </label>
    }
  </div>
}

fn forecast(meeting: MergerMeeting) -> Text {
  if deadlock.is_deadlocked(meeting.first, meeting.second) {
    return "These clubs can't be merged on any terms."
  }

  leaving = meeting.leavers().size
  match meeting.objection() {
    none if leaving == 0 => "All {meeting.attendance().size} would stay."
    none => "{meeting.attendance().size - leaving} would stay, and {leaving} would walk out."
    some(:unsettled(count)) => {
      walkouts = if leaving == 0 { "" } else { " So far, {leaving} would walk out." }
      "{count.with_noun("matter", "matters")} to settle.{walkouts}"
    }
    some(:deserted(side)) => {
      club = if side == :first { meeting.first } else { meeting.second }
      "None of the {club.label()} would stay. Give them something."
    }
    some(:too_many_compromises) => "That is more compromise than the meeting can stand."
    some(:chair_would_leave(person)) => "{person.name} would walk out, and so can't take the chair."
    some(:no_such_chair) => "The motion is out of order."
  }
}
