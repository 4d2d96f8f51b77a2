// What was done in one year. Either way, some clubs end, and a society and its splinters begin.
import ./clubs { Club }
import ./merger { Merger }
import ./revival { Revival }

pub type Business = merger(Merger) | revival(Revival)

// The clubs that ended.
pub fn Business.parties(self) -> List<Club> {
  match self {
    :merger(it) => [it.first, it.second]
    :revival(it) => [it.club] + it.homecomers
  }
}

pub fn Business.society(self) -> read Club {
  match self {
    :merger(it) => it.society
    :revival(it) => it.society
  }
}

pub fn Business.splinters(self) -> [Club] {
  match self {
    :merger(it) => it.splinters
    :revival(it) => it.splinters
  }
}

pub fn Business.successors(self) -> List<Club> { [@society()] + @splinters() }
