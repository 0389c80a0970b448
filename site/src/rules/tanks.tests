import ./helpers { most_waiting, recipe_of }
import ./schedule { Gap }

// Longer gaps never put two batches in one pause.
type ShortGap = Int where 1 <= it <= 4
type Place = Int where 0 <= it < 3

test "each place has as many tanks as a plain model fills" (
  first: ShortGap,
  rest: List<ShortGap>,
  places: [Place; 3],
) {
  rhythm = Rhythm([Gap(first)] + rest.map(gap => Gap(gap)))
  pauses = Pauses(places[..each(0..=3)].map(place => Step(place)))
  recipe = recipe_of(["#..#"], [3, 3, 3], in_unit: [1])
  expect tanks_needed(recipe, pauses, rhythm)
    == [Step(0), Step(2)]
      .filter(after => pauses.has(after))
      .map(after => Tanks { after, count: most_waiting(pauses, after, rhythm) })
}
