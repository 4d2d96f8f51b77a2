// One year's entry in the minute book.
import ../rules/merger { Merger }
import ../words/chronicle
import ./emblem { Seal }

pub view Minute(minute: Merger, year: Int) {
  live entry = chronicle.entry(minute)

  <article class="minute">
    <h4>
      <Seal founders={minute.society.founders}/>
      "{year}: The {minute.society.label()}"
    </h4>
    <p>{@entry.opening}</p>
    if @entry.customs is some(customs) { <p class="novelties">{customs}</p> }
    if @entry.losses is some(losses) { <p>{losses}</p> }
    for i, dissent in @entry.dissent key i {
      <p class="dissent" class.walkout={not minute.splinters.is_empty()}>{dissent}</p>
    }
  </article>
}
