// The game that's being played. Only its record is saved, and the town is replayed from that.
import storage
import widgets/toasts
import ./rules/clashes { Ruling }
import ./rules/merger { Side, Terms }
import ./rules/merger_meeting { MergerMeeting }
import ./rules/record { Record }
import ./rules/revival { Plan }
import ./rules/revival_meeting { RevivalMeeting }
import ./rules/save { Save }
import ./rules/shorthand
import ./rules/town { MergerMotion, Motion, RevivalMotion }
import ./rules/traditions { Topic, Tradition }

// This is Much Dwindling, where it's possible to keep everyone.
const first_seed: u32 = 11

live saved = storage.slot("game", Save { seed: first_seed }, on.outside_change: catch_up())

// The motions that this tab has undone, with the next to be redone last.
var undone: List<Motion> = []

pub live can_redo = not @undone.is_empty()

pub live so_far = @saved.value.record()
pub live town = @so_far.replay()

// This goes by the town's number, since other towns can have the same name.
pub live is_in_first_town = @so_far.seed == first_seed

pub live in_shorthand = shorthand.write(@so_far)

// Every move leaves a sound record, so these last just until the next one. A tab that has a game
// keeps it, even while what's stored can't be read.
pub live has_begun_again = @saved.is_unreadable and @saved.found is none
pub live damaged_from = @so_far.damaged_from()

// What lies on the desk beside the board.
pub type Desk = clear | club(Int) | motion(Motion)

pub var desk = Desk.clear

pub live merger_meeting = merger_on_desk()
pub live revival_meeting = revival_on_desk()
pub live is_in_meeting = @merger_meeting is not none or @revival_meeting is not none

fn merger_on_desk() -> MergerMeeting? {
  :motion(:merger(motion)) = @desk else return none
  first = try @town.club(motion.first)
  MergerMeeting { first, second: try @town.club(motion.second), terms: motion.terms }
}

fn revival_on_desk() -> RevivalMeeting? {
  :motion(:revival(motion)) = @desk else return none
  others = @town.clubs_besides(motion.club)
  RevivalMeeting { club: try @town.club(motion.club), others, plan: motion.plan }
}

pub fn clear_desk() { @desk = :clear }

// The first club that's picked is shown, and the second is proposed as its partner.
pub fn pick(club: Int) {
  match @desk {
    :motion(_) => {}
    :club(shown) if shown == club => clear_desk()
    :club(shown) if not @town.is_settled() => propose(shown, club)
    else => @desk = :club(club)
  }
}

pub fn propose(first: Int, second: Int) {
  @desk = :motion(:merger(MergerMotion { first, second, terms: Terms {} }))
}

pub fn rule(topic: Topic, ruling: Ruling) {
  if edit @desk is :motion(:merger(motion)) { motion.terms.rulings[topic] = ruling }
}

pub fn name_after(side: Side) {
  if edit @desk is :motion(:merger(motion)) { motion.terms.named_after = side }
}

pub fn pick_chair(person: Int?) {
  if edit @desk is :motion(:merger(motion)) { motion.terms.chair = person }
}

pub fn propose_revival(club: Int, revived: Tradition) {
  @desk = :motion(:revival(RevivalMotion { club, plan: Plan { revived } }))
}

pub fn give_up(tradition: Tradition) {
  if edit @desk is :motion(:revival(motion)) { motion.plan.given_up = tradition }
}

pub fn carry() {
  :motion(motion) = copy @desk else return
  if make_move(@so_far, it => it.add(motion)) { @undone.clear() }
}

pub fn rescind() {
  motion = @so_far.last_carried() else return
  if make_move(@so_far, it => it.rescind()) { @undone.push(motion) }
}

pub fn redo() {
  motion = copy @undone.last() else return
  if make_move(@so_far, it => it.add(motion)) { _ = @undone.pop() }
}

pub type Destination = new_town | first_town

pub fn move_to(destination: Destination, leaving: Record) {
  seed = match destination {
    :new_town => u32(Random.below(1_000_000))
    :first_town => first_seed
  }

  if make_move(leaving, it => { it = Record { seed } }) { @undone.clear() }
}

// Another tab may have moved while this one was frozen, or was asking a question. Then it only
// catches up and returns false, because the player chose this move for a game that's no longer
// there.
fn make_move<E>(take chosen_for: Record, move: pure fn(edit Record) fails E) -> Bool fails E {
  was_made = @saved.change(it => {
    var record = it.record()
    if record != chosen_for { return false }
    move(edit record)
    it = save.of(record)
    true
  })

  if not was_made {
    toasts.show("That wasn't done, because the game has changed in another tab.")
  }

  clear_desk()
  was_made
}

// Another tab's move may end the clubs that are on this tab's desk, or in the years that it undid.
fn catch_up() {
  clear_desk()
  @undone.clear()
}
