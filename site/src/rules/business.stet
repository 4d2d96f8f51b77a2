// What was done in one year. Either way, some clubs end, and a society and its splinters begin.
import ./clubs { Club }
import ./merger { Merger }
import ./revival { Revival }

pub type Business = merger(Merger) | revival(Revival)

// The clubs that ended.
pub fn Business.parties(self) -> List<Club> {
  match self {
    :merger(it) => [it.first, it.second]
    :revival(it) => [it.club] + it.homecomers
  }
}

pub fn Business.society(self) -> read Club {
  match self {
    :merger(it) => it.society
    :revival(it) => it.society
  }
}

pub fn Business.splinters(self) -> [Club] {
  match self {
    :merger(it) => it.splinters
    :revival(it) => it.splinters
  }
}

pub fn Business.successors(self) -> List<Club> { [@society()] + @splinters() }

// The clubs that ended make way for those that began, which go last.
pub fn Business.replace_clubs(self, edit listed: List<Club>) {
  claim listed == (old listed).filter(it => not @ends(it)) + ([@society()] + @splinters())

  listed.retain(it => not @ends(it))
  listed.append(@successors())
}

pub fn Business.ends(self, club: Club) -> Bool {
  match self {
    :merger(it) => club.id == it.first.id or club.id == it.second.id
    :revival(it) => club.id == it.club.id or it.homecomers.any(other => other.id == club.id)
  }
}
