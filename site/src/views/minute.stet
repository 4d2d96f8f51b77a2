// One year's entry in the minute book.
import ../rules/business { Business }
import ../words/mergers
import ../words/revivals
import ./emblem { Seal }

pub view Minute(minute: Business, year: Int) {
  live entry = match minute {
    :merger(it) => mergers.entry(it)
    :revival(it) => revivals.entry(it, year)
  }

  <article class="minute">
    <h4>
      <Seal founders={minute.society().founders}/>
      if minute is :revival(_) {
        "{year}: A revival at the {minute.society().label()}"
      } else {
        "{year}: The {minute.society().label()}"
      }
    </h4>
    <p>{@entry.opening}</p>
    if @entry.customs is some(customs) { <p class="novelties">{customs}</p> }
    if @entry.losses is some(losses) { <p>{losses}</p> }
    if @entry.homecoming is some(homecoming) { <p>{homecoming}</p> }
    for i, dissent in @entry.dissent key i {
      <p class="dissent" class.walkout={not minute.splinters().is_empty()}>{dissent}</p>
    }
  </article>
}
