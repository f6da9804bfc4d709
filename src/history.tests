import ./facts { Fact }

test "the air only clears, and the lichen only quickens" {
  number = each(1..visit_count)
  expect Int(visits[number].weather[0]) >= Int(visits[number - 1].weather[0])
  expect visits[number].vigor > visits[number - 1].vigor
}

test "the mill, the townsfolk and the dead never go back to an earlier chapter" {
  number = each(1..visit_count)
  for at, fact in visits[number].town { expect Int(fact) >= Int(visits[number - 1].town[at]) }
}

// What a phrase in a scene shows the player: that one of these facts holds.
const sights: List<(Text, List<Fact>)> = [
  ("fog is yellow", [:air_choking]),
  ("grey spots", [:air_smoky]),
  ("flattens the smoke", [:air_smoky]),
  ("stays white until noon", [:air_clearing]),
  ("morning mist", [:air_clearing, :air_clean]),
  ("you can see hills", [:air_clean]),
  ("leaves no mark", [:air_clean]),
  ("lime trees", [:air_sweet]),
  ("fog", [:fog]),
  ("mist", [:fog]),
  ("rain", [:rain]),
  ("wind", [:wind]),
  ("snow", [:snow]),
  ("snowy", [:snow]),
  ("sun", [:sun]),
  ("blazing day", [:sun]),
  ("freezing", [:cold]),
  ("cold", [:cold]),
  ("snow", [:cold]),
  ("snowy", [:cold]),
  ("mild", [:mild]),
  ("rain is soft", [:mild]),
  ("blazing", [:hot]),
  ("chimneys are going", [:works_roaring]),
  ("your shift", [:works_roaring]),
  ("three day week", [:works_failing]),
  ("chain on the gate", [:works_shut]),
  ("has come down", [:works_ruined]),
  ("growing in the yard", [:works_ruined]),
  ("apartments", [:works_homes]),
  ("the mill for a project", [:works_homes, :works_green]),
  ("lamps in all the mill s windows", [:works_homes]),
  ("under the lime trees", [:works_green]),
  ("all six chimneys", [:town_crowded]),
  ("writing from other towns", [:town_leaving]),
  ("meet nobody", [:town_empty]),
  ("builders", [:town_returning]),
  ("school party", [:town_returning, :town_settled]),
  ("none of them noticed", [:dead_forgotten]),
  ("for a project", [:dead_remembered]),
  ("swept a path to the plaque", [:dead_remembered]),
]

fn sights_in(scene: Str) -> List<(Text, List<Fact>)> {
  words = scene.lower_ascii().split_in(ascii_set(" ,.:-'")).filter(word => not word.is_empty())
  prose = " {words.join(" ")} "
  sights.filter(sight => prose.contains(" {sight.0} "))
}

test "each visit's facts agree with its scene" {
  visit = visits[each(0..visit_count)]
  for (phrase, shown) in sights_in(visit.scene) {
    holds = shown.any(fact => visit.weather.has(fact) or visit.town.has(fact))
    expect (phrase, holds) == (phrase, true)
  }
}

// So a scene that's reworded can't slip past the test above.
test "each scene shows the sky, the temperature and the mill" {
  seen = sights_in(visits[each(0..visit_count)].scene).map(sight => sight.1[0].subject)
  expect seen.has(:sky) and seen.has(:warmth) and seen.has(:works)
}
