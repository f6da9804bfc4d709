import ./game { Topic }
import ./letters { Letters }
import ./plaque { Plaque }

// Plays a whole life, and counts the letters that the lichen speaks.
fn letters_spoken(seed: Int, takes_advice: Bool) -> Int {
  var state = Game.new(Plaque.carve(usual_inscription) else panic("it has letters"), seed)
  var total = 0
  loop {
    for topic in [Topic.weather, Topic.town, Topic.itself] {
      total += Letters.in_text(state.ask(topic).spoken()).total()
      var page = Page {}
      _ = respond(edit state, topic.name, edit page)
      prose = page.lines.join(" ")
      if takes_advice and prose.cut_text("lies bare in ").1 is some(places) {
        _ = respond(edit state, "water {places[..2]}", edit page)
      }
    }

    if state.is_last_visit() { return total }
    state.pass_decade()
  }
}

test "watering where the narrator says makes it more eloquent than neglect does" {
  seed = each(0..8)
  expect letters_spoken(seed, takes_advice: true) > letters_spoken(seed, takes_advice: false)
}
