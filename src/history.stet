// The town's story, one visit at a time.
import ./speech { Answer }

pub const visit_count = 10
pub type VisitNumber = Int where 0 <= it < visit_count

pub data Visit {
  scene: Text,
  weather: Answer,
  town: Answer,
  vigor: Size,  // The cells that the lichen gained in the air of the ten years before.
}

pub fn year(number: VisitNumber) -> Int { 1952 + 10 * number }
pub fn age(number: VisitNumber) -> Int { 8 + 10 * number }

pub const visits: [Visit; visit_count] = [
  Visit {
    scene: "The fog is yellow and freezing, and all six chimneys are going. On the plaque by the "
      + "mill gate is a speck of something alive. It seems to be clearing its throat.",
    weather: [:air_choking, :fog, :cold],
    town: [:works_roaring, :town_crowded, :dead_mourned],
    vigor: 5,
  },
  Visit {
    scene: "You come off your shift into a mild rain that leaves grey spots on your collar. There "
      + "is a law about smoke now, and the mill has heard of it.",
    weather: [:air_smoky, :rain, :mild],
    town: [:works_roaring, :town_crowded, :dead_fading],
    vigor: 6,
  },
  Visit {
    scene: "A cold wind flattens the smoke from the last two chimneys. The mill is on a three-day "
      + "week, and your friends are writing from other towns.",
    weather: [:air_smoky, :wind, :cold],
    town: [:works_failing, :town_leaving, :dead_fading],
    vigor: 7,
  },
  Visit {
    scene: "There is a chain on the gate. Snow is falling, and for the first time in your life it "
      + "stays white until noon.",
    weather: [:air_clearing, :snow, :cold],
    town: [:works_shut, :town_leaving, :dead_forgotten],
    vigor: 9,
  },
  Visit {
    scene: "The roof of the casting shed has come down. You walk here through a mild morning mist "
      + "and meet nobody at all.",
    weather: [:air_clearing, :fog, :mild],
    town: [:works_ruined, :town_empty, :dead_forgotten],
    vigor: 11,
  },
  Visit {
    scene: "It is a blazing day, and birches are growing in the yard. From the gate you can see "
      + "hills. You hadn't known that the town had a view.",
    weather: [:air_clean, :sun, :hot],
    town: [:works_ruined, :town_empty, :dead_forgotten],
    vigor: 13,
  },
  Visit {
    scene: "A banner cracks in the cold wind: THE OLD MILL, 48 APARTMENTS. The builders have left "
      + "the plaque alone, because none of them noticed it.",
    weather: [:air_clean, :wind, :cold],
    town: [:works_homes, :town_returning, :dead_forgotten],
    vigor: 15,
  },
  Visit {
    scene: "You share your umbrella with a school party, who are doing the mill for a project. The "
      + "rain is soft and leaves no mark on anything.",
    weather: [:air_clean, :rain, :mild],
    town: [:works_homes, :town_returning, :dead_remembered],
    vigor: 17,
  },
  Visit {
    scene: "You take the snowy lane slowly, with a stick. There are lamps in all the mill's windows, "
      + "and someone has swept a path to the plaque.",
    weather: [:air_clean, :snow, :cold],
    town: [:works_homes, :town_settled, :dead_remembered],
    vigor: 19,
  },
  Visit {
    scene: "Your granddaughter wheels you up to the wall, in the mild sun under the lime trees, and "
      + "goes to look at something else. You both know that this is the last visit.",
    weather: [:air_sweet, :sun, :mild],
    town: [:works_green, :town_settled, :dead_at_rest],
    vigor: 21,
  },
]
