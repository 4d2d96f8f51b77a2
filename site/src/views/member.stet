// What one person cherishes, and how near they are to leaving.
import ../rules/people { Person }
import ../rules/traditions { Tradition }
import ../words/wording
import ./face { Portrait }

pub view Member(person: Person, kept: [Tradition]) {
  <li class="member">
    <Portrait person={person} mood={person.mood(kept)}/>
    <b>{person.name}</b>
    <span class="patience">"lost {person.loss(kept)}, can bear {person.tolerance}"</span>
    <Cherished person={person} kept={kept}/>
  </li>
}

pub view Cherished(person: Person, kept: [Tradition]) {
  <span class="cherished">
    for attachment in person.attachments key attachment.matter {
      tradition = person.tradition(attachment)
      <span>
        <span class="hearts" role="img" aria-label={attachment.hearts.with_noun("heart", "hearts")}>
          {"♥".repeat(attachment.hearts)}
        </span>
        " "
        if kept.has(tradition) {
          {wording.keepsake(tradition)}
        } else {
          <del>{wording.keepsake(tradition)}</del>
        }
      </span>
    }
  </span>
}
