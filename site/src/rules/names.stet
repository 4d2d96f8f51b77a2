// A club's nickname is spliced from two founders' names, as the Bee Ringers are from the Bee
// Keepers and the Bell Ringers.
import ./founders { Founder }

pub data Name { prefix: Text = "", head: Founder, tail: Founder }

pub fn Name.label(self) -> Text { "{@prefix} {@stem()}".trim() }

pub fn Name.stem(self) -> Text { "{@head.head} {@tail.tail}" }

const union_prefixes: List<Text> = ["", "United", "Reunited", "New", "Greater", "Federated"]
const splinter_prefixes: List<Text> = ["Real", "Continuing", "True", "Old", "Free", "Primitive"]

// `used` has every name that the town has known, since the minutes have to tell them all apart.
pub fn for_union(leading: Name, following: Name, used: [Name]) -> Name {
  first_unused(Name { head: leading.head, tail: following.tail }, union_prefixes, used)
}

pub fn for_splinter(parent: Name, used: [Name]) -> Name {
  // Each splinter starts further along, so that they aren't all the Real something.
  var prefixes = copy splinter_prefixes
  prefixes.rotate_left(used.count(name => splinter_prefixes.has(name.prefix)) % prefixes.size)
  first_unused(parent, prefixes, used)
}

fn first_unused(stem: Name, prefixes: [Text], used: [Name]) -> Name {
  claim not used.has(result)

  var attempt = 0
  loop {
    prefix = prefixes.get(attempt) else "No. {attempt + 1}"
    name = Name { ..stem, prefix }
    if not used.has(name) { return name }
    attempt += 1
  }
}

const bees = Name { head: :beekeepers, tail: :beekeepers }
const bells = Name { head: :ringers, tail: :ringers }

test "a union splices two names, and takes a prefix if that has been used" {
  first = for_union(bees, bells, [])
  expect first.label() == "Bee Ringers"
  expect for_union(bees, bells, [first]).label() == "United Bee Ringers"
}

test "splinters never run out of names" {
  var used: List<Name> = [bees]
  for _ in 0..8 { used.push(for_splinter(bees, used)) }
  expect used[1].label() == "Real Bee Keepers" and used[2].label() == "Continuing Bee Keepers"
  expect used[8].label() == "No. 8 Bee Keepers"
}
