// The centenary history of one reader's club.
import ../rules/clubs { Club }
import ../rules/lineage
import ../rules/people { Person }
import ../rules/town { Town, centenary_year, first_year }
import ../words/english { capitalized }
import ../words/history
import ../words/wording
import ./badge { Badge }
import ./constitution { Committee, Customs }
import ./emblem { Seal }
import ./face { Portrait }
import ./family_tree { FamilyTree }
import ./minute { Minute }

pub view Booklet(town: Town, reader: Person) {
  live club = town.club_of(reader)
  live ancestry = lineage.ancestry(town, @club)
  live lapsed = lineage.lapsed_traditions(@club)
  live rivals = town.clubs.filter(it => it.id != @club.id)

  <article class="booklet">
    <Cover town={town} club={@club}/>
    <Bookplate town={town} club={@club} reader={reader}/>
    <Chapter title="Foreword"><p class="foreword">{history.foreword(town, @club)}</p></Chapter>
    <Chapter title="Our Customs Explained"><Customs club={@club}/></Chapter>
    <Chapter title="The Present Committee"><Committee club={@club}/></Chapter>
    <Chapter title="How We All Came to Be Related">
      <FamilyTree town={town} marked={reader.id}/>
    </Chapter>
    if not @ancestry.is_empty() {
      <Chapter title="The Years of Amalgamation">
        for (year, minute) in @ancestry key year { <Minute minute={minute} year={year}/> }
      </Chapter>
    }
    <Chapter title="The Quiet Years">
      <ul class="annals">
        for (year, event) in history.quiet_years(@club) key year {
          <li><b>{year}</b>" "{event}</li>
        }
      </ul>
    </Chapter>
    if not @lapsed.is_empty() {
      <Chapter title="In Memoriam">
        <ul class="lapsed">
          for tradition in @lapsed key tradition {
            <li>
              <Seal founders={[tradition.founder]}/>
              <span>
                {capitalized(wording.keepsake(tradition))}" "
                <small>{tradition.founder.label()}</small>
              </span>
            </li>
          }
        </ul>
      </Chapter>
    }
    if not @rivals.is_empty() {
      <Chapter title="Bodies We Do Not Discuss">
        <ul class="rivals">
          for rival in @rivals { <Rival town={town} club={rival}/> }
        </ul>
      </Chapter>
    }
    <footer>
      "Printed for private circulation. Errors should be addressed to the Secretary, who made them."
    </footer>
  </article>
}

view Cover(town: Town, club: Club) {
  live verdict = history.verdict(town)

  <header class="cover">
    <p class="years">"{first_year} – {centenary_year}"</p>
    <h1><small>"A Hundred Years of "</small>"The {club.label()}"</h1>
    <Badge club={club} town_name={town.name} place="cover"/>
    <p class="formal">
      "being the official history of "<b>{wording.formal_name(club, town.name)}</b>
    </p>
    <p class="verdict"><b>"{@verdict.title}."</b>" {@verdict.remark}"</p>
  </header>
}

view Bookplate(town: Town, club: Club, reader: Person) {
  <section class="bookplate">
    <Portrait person={reader} mood={reader.mood(club.traditions)}/>
    <p class="eyebrow">"This copy is presented to"</p>
    <h2>{reader.name}</h2>
    <p class="citation">"{history.citation(club, reader)}."</p>
    <ul>
      for honour in history.honours(town, reader) { <li>{honour}</li> }
    </ul>
  </section>
}

view Chapter(title: Str, children: view()) {
  <section class="chapter">
    <h2>{title}</h2>
    children()
  </section>
}

view Rival(town: Town, club: Club) {
  <li>
    <Badge club={club} town_name={town.name} place="rival-{club.id}"/>
    <b>"The {club.label()}"</b>
    " {club.members.size.with_noun("member", "members")}, last seen {club.custom(:club_night).description()}."
  </li>
}
