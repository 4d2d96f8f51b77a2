import ../rules/playing

test "bubbles stay in the field, apart, and large enough to read" (
  seed: u32,
  is_wide: Bool,
  revives: Bool,
) {
  field = if is_wide { wide_field } else { tall_field }
  for town in playing.random_game(seed, revives: revives) {
    placed = arrange(town, field)
    expect placed.map(it => it.club.id) == town.clubs.map(it => it.id)
    for i, bubble in placed {
      expect bubble.scale > 0.45
      expect bubble.centre.x.abs() + bubble.radius() <= field.width / 2.0
      expect bubble.centre.y.abs() + bubble.radius() <= field.height / 2.0
      for other in placed[..i] {
        expect other.centre.distance_to(bubble.centre) > other.radius() + bubble.radius()
      }
    }
  }
}
