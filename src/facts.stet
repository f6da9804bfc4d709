// Everything that the lichen can mean.

// On any day, one fact stands for each subject.
pub table Subject | title: Str {
  air             | "the air"
  sky             | "the sky"
  warmth          | "the temperature"
  works           | "the mill"
  people          | "the townsfolk"
  the_dead        | "the dead"
  care            | "its keeping"
  size            | "its size"
  visitor         | "you"
  parting         | "parting"
  promise         | "what comes after"
}

// A grunt gives away a feeling and nothing more.
pub type Feeling = pained | wistful | content

pub table Fact    | subject: Subject | feeling: Feeling {
  air_choking     | :air             | :pained
  air_smoky       | :air             | :pained
  air_clearing    | :air             | :content
  air_clean       | :air             | :content
  air_sweet       | :air             | :content
  fog             | :sky             | :wistful
  rain            | :sky             | :content
  wind            | :sky             | :wistful
  snow            | :sky             | :wistful
  sun             | :sky             | :content
  cold            | :warmth          | :pained
  mild            | :warmth          | :content
  hot             | :warmth          | :pained
  works_roaring   | :works           | :pained
  works_failing   | :works           | :wistful
  works_shut      | :works           | :wistful
  works_ruined    | :works           | :wistful
  works_homes     | :works           | :content
  works_green     | :works           | :content
  town_crowded    | :people          | :content
  town_leaving    | :people          | :wistful
  town_empty      | :people          | :wistful
  town_returning  | :people          | :content
  town_settled    | :people          | :content
  dead_mourned    | :the_dead        | :wistful
  dead_fading     | :the_dead        | :wistful
  dead_forgotten  | :the_dead        | :pained
  dead_remembered | :the_dead        | :content
  dead_at_rest    | :the_dead        | :content
  scrubbed        | :care            | :pained
  watered         | :care            | :content
  untended        | :care            | :wistful
  speck           | :size            | :wistful
  small           | :size            | :wistful
  middling        | :size            | :content
  broad           | :size            | :content
  you_young       | :visitor         | :content
  you_grown       | :visitor         | :content
  you_old         | :visitor         | :wistful
  goodbye         | :parting         | :wistful
  will_remember   | :promise         | :content
}
