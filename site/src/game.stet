// The game that's being played.
import ./rules/founding

// This is Much Dwindling, where it's possible to keep everyone.
const first_seed: u32 = 11

pub live town = founding.found(first_seed)

// What lies on the desk beside the board.
pub type Desk = clear | club(Int)

pub var desk = Desk.clear

pub fn clear_desk() { @desk = :clear }

pub fn pick(club: Int) {
  @desk = if @desk == :club(club) { :clear } else { :club(club) }
}
