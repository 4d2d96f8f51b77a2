// What the desk shows between meetings: what to do next, and what has been done.
import ../game
import ../rules/town { first_year, max_years }
import ../words/history
import ./badge { Badge }
import ./minute { Minute }

pub view MinuteBook() {
  live minutes = game.town.minutes

  <div class="sheet minute-book">
    if @minutes.is_empty() {
      <Introduction/>
    } else {
      if game.town.is_settled() { <Adjournment/> } else { <NextYear/> }
      <section>
        <h3>"The minute book"</h3>
        for i, minute in reverse @minutes key i { <Minute minute={minute} year={first_year + i}/> }
      </section>
    }
  </div>
}

view Introduction() {
  <header>
    <p class="eyebrow">"{game.town.name}, {first_year}"</p>
    <h2>"Too many clubs, and not enough members to go round"</h2>
  </header>
  <p>
    "The bowlers, the beekeepers and the bell ringers are all dwindling, and so is everyone else."
    " You have {max_years} years to get the town's {game.town.census().size} members into one society."
  </p>
  <p class="prompt">"Pick two bubbles, or drag one onto another."</p>
  <section>
    <h3>"Standing orders"</h3>
    <ol>
      <li>
        <b>"One merger or revival a year."</b>
        " In a merger, you settle each clash of nights, titles and ceremonies, and may compromise on just one."
      </li>
      <li>
        <b>"Customs that don't clash will fuse."</b>
        " Join the Lawn Bowlers to the Bee Keepers, and they'll be bowling in veils."
      </li>
      <li>
        <b>"Everyone cherishes three things,"</b>
        " worth three hearts, two and one. Whoever loses more hearts than they can bear walks out to form a splinter group. Grudges carry over."
      </li>
      <li>
        <b>"A club may revive a tradition"</b>
        " that one of its founders had, by picking it from the club's card. If it has three of that kind, one must go. Another club comes home if any of its members cherishes the tradition, and all of them can bear the result."
      </li>
      <li>
        <b>"You may pick who takes the chair"</b>
        " at a merger, from the members of either club who would stay. Otherwise it goes to whoever cares most for the title."
      </li>
      <li>
        <b>"History will judge."</b>
        " A hundred years on, everyone who sat on a committee gets a centenary history, with a badge."
      </li>
    </ol>
  </section>
}

view NextYear() {
  <p class="prompt next-year">
    <span role="status">"It is {game.town.year()}. Pick two more bubbles."</span>
    <a href="?history={game.in_shorthand}">"Skip to the centenary"</a>
  </p>
}

view Adjournment() {
  live verdict = history.verdict(game.town)

  <header class="adjournment">
    <Badge club={game.town.largest()} town_name={game.town.name} place="desk"/>
    <p class="eyebrow">
      if game.town.clubs.size == 1 {
        "There is nobody left to merge with"
      } else {
        "The {max_years} years are up"
      }
    </p>
    <h2>{@verdict.title}</h2>
    <p role="status">{@verdict.remark}</p>
    <a class="button primary" href="?history={game.in_shorthand}">"Read the centenary history"</a>
  </header>
}
