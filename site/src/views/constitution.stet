// How a club lives: its customs and its committee.
import ../rules/clubs { Club }
import ../rules/committee
import ../rules/traditions { Occasion }
import ../words/wording
import ./custom { TracedCustom }
import ./face { Portrait }

pub view Customs(club: Club) {
  <dl class="customs">
    for occasion in Occasion.all {
      <div>
        <dt>{occasion.label}</dt>
        <dd><TracedCustom custom={club.custom(occasion)}/></dd>
      </div>
    }
  </dl>
}

pub view Committee(club: Club) {
  <ul class="committee">
    for officer in committee.of(club) {
      <li>
        <Portrait person={officer.holder} mood={officer.holder.mood(club.traditions)}/>
        <span>
          <b>{officer.holder.name}</b>", "<i>{wording.office_title(club, officer.office)}</i>
        </span>
      </li>
    }
  </ul>
}
