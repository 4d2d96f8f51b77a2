// What each person values, and how much of it they can bear to lose.
import ./founders { Founder }
import ./traditions { Matter, Tradition }

pub type Hearts = Int where 1 <= it <= 3

// How much someone cares for one of their founding club's traditions.
pub data Attachment { matter: Matter, hearts: Hearts }

pub data Person {
  key id: Int,
  name: Text,
  founder: Founder,
  attachments: List<Attachment>,
  // The most hearts that they can lose and still stay.
  tolerance: Size,
}

pub fn Person.tradition(self, attachment: Attachment) -> Tradition {
  Tradition { founder: @founder, matter: attachment.matter }
}

pub fn Person.hearts_for(self, tradition: Tradition) -> Int {
  claim (result > 0) == @attachments.any(it => @tradition(it) == tradition)

  @attachments.sum(it => if @tradition(it) == tradition { it.hearts } else { 0 })
}

pub fn Person.cherishes(self, tradition: Tradition) -> Bool {
  claim result == any attachment in @attachments {
    tradition == Tradition { founder: @founder, matter: attachment.matter }
  }

  @attachments.any(it => @tradition(it) == tradition)
}

// The hearts that they lose in a club that keeps just these traditions.
pub fn Person.loss(self, kept: [Tradition]) -> Int {
  @attachments.sum(it => if kept.has(@tradition(it)) { 0 } else { it.hearts })
}

pub fn Person.would_leave(self, kept: [Tradition]) -> Bool {
  claim result
    == (@tolerance < @attachments.sum(it => {
      if kept.has(Tradition { founder: @founder, matter: it.matter }) { 0 } else { it.hearts }
    }))

  // Nobody walks out over things that only other people care about.
  claim if result {
    any attachment in @attachments { not kept.has(@tradition(attachment)) }
  }

  @loss(kept) > @tolerance
}

// Nobody is ever driven out by a tradition being kept.
pub proof fn more_kept_is_less_lost(person: Person, fewer: [Tradition], more: [Tradition]) {
  require fewer.all(it => more.has(it))
  claim person.loss(more) <= person.loss(fewer)
}

// What they miss, with the dearest first.
pub fn Person.grievances(self, kept: [Tradition]) -> List<Tradition> {
  missed = @attachments.filter(it => not kept.has(@tradition(it)))
  missed.sorted_by(it => -it.hearts).map(it => @tradition(it))
}

pub type Mood = content | grumbling | leaving

pub fn Person.mood(self, kept: [Tradition]) -> Mood {
  claim (result == :leaving) == @would_leave(kept)

  if @would_leave(kept) { :leaving } else if @loss(kept) > 0 { :grumbling } else { :content }
}
