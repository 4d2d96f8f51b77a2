// Putting the traditions on a topic in another order, without moving any others.
import ./lists { count_within }
import ./traditions { Topic, Tradition, on_topic }

// `model` has all of some topics, in the order that they should have. A topic's traditions change
// places only with each other, since an officer's title also goes by the order of the topics.
pub fn rearranged(listed: [Tradition], model: [Tradition]) -> List<Tradition> {
  claim result.map(it => it.topic()) == listed.map(it => it.topic())
  claim if is_model_for(model, listed) { is_rearranged(result, listed, model) }

  placed = listed.map(it => in_place_of(it, listed, model))
  prove if is_model_for(model, listed) { is_rearranged(placed, listed, model) } by {
    prove every topic: Topic { on_topic(placed, topic) == order_of(topic, listed, model) } by {
      places_keep_their_topics(listed, listed, model, topic)
      takes_the_models_order(listed, model, topic)
    }

    prove every it: Tradition { on_topic(placed, it.topic()).has(it) == placed.has(it) }
    prove every it: Tradition {
      order_of(it.topic(), listed, model).has(it) == listed.has(it)
    }

    prove every topic: Topic { on_topic(placed, topic).all_distinct(it => it) } by {
      prove on_topic(listed, topic).all_distinct(it => it)
      prove on_topic(model, topic).all_distinct(it => it)
    }

    is_distinct_by_topic(placed)
  }

  placed
}

spec fn is_rearranged(placed: [Tradition], listed: [Tradition], model: [Tradition]) -> Bool {
  (every topic: Topic { on_topic(placed, topic) == order_of(topic, listed, model) })
    and (every it: Tradition { placed.has(it) == listed.has(it) })
    and placed.all_distinct(it => it)
}

// The model's first on a topic takes the place of the list's first, and so on.
fn in_place_of(tradition: Tradition, listed: [Tradition], model: [Tradition]) -> Tradition {
  rank = on_topic(listed, tradition.topic()).find(tradition) else return tradition
  on_topic(model, tradition.topic()).get(rank) else tradition
}

pub spec fn is_model_for(model: [Tradition], listed: [Tradition]) -> Bool {
  listed.all_distinct(it => it)
    and model.all_distinct(it => it)
    and (every it in model { listed.has(it) })
    and every it in listed { model.has(it) or on_topic(model, it.topic()).is_empty() }
}

pub spec fn order_of(topic: Topic, listed: [Tradition], model: [Tradition]) -> [Tradition] {
  if on_topic(model, topic).is_empty() { on_topic(listed, topic) } else { on_topic(model, topic) }
}

proof fn places_keep_their_topics(
  places: [Tradition],
  listed: [Tradition],
  model: [Tradition],
  topic: Topic,
) {
  claim places.map(it => in_place_of(it, listed, model)).filter(it => it.topic() == topic)
    == on_topic(places, topic).map(it => in_place_of(it, listed, model))

  if places.last() is some(last) {
    places_keep_their_topics(places[..places.size - 1], listed, model, topic)
    prove in_place_of(last, listed, model).topic() == last.topic()
  }
}

proof fn takes_the_models_order(listed: [Tradition], model: [Tradition], topic: Topic) {
  require is_model_for(model, listed)

  spec ours = on_topic(listed, topic)
  claim ours.map(it => in_place_of(it, listed, model)) == order_of(topic, listed, model)

  prove ours.all_distinct(it => it)
  prove every i, it in ours { it.topic() == topic and ours.find(it) == some(i) }
  if not on_topic(model, topic).is_empty() {
    count_within(listed, model, it => it.topic() == topic)
    count_within(model, listed, it => it.topic() == topic)
    prove ours.size == on_topic(model, topic).size
    prove every i, it in ours { in_place_of(it, listed, model) == on_topic(model, topic)[i] }
  } else {
    prove every it in ours { in_place_of(it, listed, model) == it }
  }
}

proof fn is_distinct_by_topic(listed: [Tradition]) {
  require every topic: Topic { on_topic(listed, topic).all_distinct(it => it) }
  claim listed.all_distinct(it => it)

  if listed.last() is some(last) {
    before = listed[..listed.size - 1]
    is_distinct_by_topic(before)
    prove on_topic(listed, last.topic()) == on_topic(before, last.topic()) + [last]
  }
}
