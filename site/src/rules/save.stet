// A record as the browser keeps it. A merger is written just as it was before there were revivals,
// so the older saves are still saves.
import json { Json }
import ./merger { Terms }
import ./record { Record }
import ./town { MergerMotion, Motion, RevivalMotion }

pub data Save { seed: u32, motions: List<SavedMotion> = [] }
Save is Json

// It has either the three fields of a merger, or a revival.
pub data SavedMotion {
  first: Int? = none,
  second: Int? = none,
  terms: Terms? = none,
  revival: RevivalMotion? = none,
} where (revival is not none) != (first is not none and second is not none and terms is not none)

pub fn of(record: Record) -> Save {
  Save { seed: record.seed, motions: record.motions.map(written) }
}

pub fn Save.record(self) -> Record { Record { seed: @seed, motions: @motions.map(meant) } }

fn written(motion: Motion) -> SavedMotion {
  claim never panics

  match motion {
    :merger(it) => SavedMotion { first: it.first, second: it.second, terms: it.terms }
    :revival(it) => SavedMotion { revival: it }
  }
}

fn meant(saved: SavedMotion) -> Motion {
  claim never panics

  match (saved.first, saved.second, saved.terms, saved.revival) {
    (_, _, _, some(revival)) => :revival(revival)
    (some(first), some(second), some(terms), _) => :merger(MergerMotion { first, second, terms })
    else => panic("it's one or the other")
  }
}

// What's saved is what's loaded.
pub proof fn a_save_loads(record: Record) {
  claim if of(record) returns save {
    identical(json.try_decode<Save>(json.encode(save)), some(save))
      and identical(save.record(), record)
  }

  maps_go_by_entries()
}
