// The meeting at which a club considers a revival.
import ../game
import ../rules/clubs { Club }
import ../rules/customs
import ../rules/revival_meeting { RevivalMeeting }
import ../rules/traditions { Tradition, on_topic }
import ../words/english { capitalized, listing }
import ../words/wording
import ./agenda { Agenda }
import ./choice { Answer, Question, Supporters, toll }
import ./custom { TracedCustom }
import ./member { Member }

pub view RevivalAgenda(meeting: RevivalMeeting) {
  live is_undecided = meeting.objection() == some(:no_room)
  live interested = meeting.interested()

  <Agenda
    title="The {meeting.club.label()}, on reviving {wording.keepsake(meeting.plan.revived)}"
    leavers={meeting.leavers()}
    kept={meeting.kept()}
    forecast={forecast(meeting)}
    can_carry={meeting.objection() is none}
  >
    if not meeting.choices().is_empty() {
      <section>
        <h3>"Making room"</h3>
        <p class="advice">
          "The faces show who cares, here and in the clubs that might come home."
        </p>
        <GivingUp meeting={meeting}/>
      </section>
    }
    <section class="reading">
      <h3>"As it would then read"</h3>
      if @is_undecided {
        <p class="advice">"That depends on what is given up."</p>
      } else {
        <Reading revived={meeting.plan.revived} kept={meeting.kept()}/>
      }
    </section>
    <section class="homecomings">
      <h3>"Who would come home"</h3>
      if @interested.is_empty() { <p class="advice">"Nobody in another club cherishes it."</p> }
      for other in @interested {
        <Homecoming meeting={meeting} other={other} is_undecided={@is_undecided}/>
      }
    </section>
  </Agenda>
}

view GivingUp(meeting: RevivalMeeting) {
  <Question words="Three is the limit. Which is to be given up?" is_stacked={true}>
    for tradition in meeting.choices() key tradition {
      drives_out = meeting.drives_out_count(tradition)
      <Answer
        words="Give up {wording.keepsake(tradition)}"
        tint={tradition.founder}
        group="given-up"
        effect_id="effect-{tradition.founder.name}"
        effect={toll(drives_out)}
        is_costly={drives_out > 0}
        is_chosen={meeting.plan.given_up == some(tradition)}
        on.choose={game.give_up(tradition)}
      >
        <Supporters people={meeting.supporters(tradition)} kept={meeting.kept()}/>
      </Answer>
    }
  </Question>
}

view Reading(revived: Tradition, kept: [Tradition]) {
  live words = wording.together(revived.topic(), on_topic(kept, revived.topic()))

  match revived.matter {
    :night => <p>"They would meet on "<b>{@words}</b>"."</p>
    :title => <p>"The chair would be called "<b>{@words}</b>"."</p>
    :custom(occasion) => <TracedCustom custom={customs.custom_for(occasion, kept)}/>
  }
}

// Whoever holds out while nothing is given up would do so whatever was.
view Homecoming(meeting: RevivalMeeting, other: Club, is_undecided: Bool) {
  live holdouts = meeting.holdouts(other)

  <div class="homecoming">
    <p>
      <b>"The {other.label()}"</b>
      if not @holdouts.is_empty() {
        verb = if @holdouts.size == 1 { "holds" } else { "hold" }
        " would stay away. {listing(@holdouts.map(it => it.name))} {verb} out."
      } else if is_undecided {
        " might come home. So far, nobody holds out."
      } else {
        " would come home. Nobody holds out."
      }
    </p>
    if not @holdouts.is_empty() {
      <ul class="roll">
        for person in @holdouts { <Member person={person} kept={meeting.kept()}/> }
      </ul>
    }
  </div>
}

fn forecast(meeting: RevivalMeeting) -> Text {
  match meeting.objection() {
    none => {
      coming = meeting.homecomers().sum(it => it.members.size)
      leaving = meeting.leavers().size
      "{capitalized(headcount(coming))} would come home, and {headcount(leaving)} would walk out."
    }
    some(:no_room) => "Something must be given up first."
    some(:deserted) => "None of the {meeting.club.label()} would stay. Give up something else."
    some(:not_lapsed | :cant_be_given_up) => "The motion is out of order."
  }
}

fn headcount(people: Int) -> Text {
  if people == 0 { "nobody" } else { "{people}" }
}
