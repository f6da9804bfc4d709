// Everything that the lichen can mean.

// The facts about one subject rule each other out.
pub type Subject = air | sky | warmth

// A grunt gives away a feeling and nothing more.
pub type Feeling = pained | wistful | content

pub table Fact | subject: Subject | feeling: Feeling {
  air_choking  | :air             | :pained
  air_smoky    | :air             | :pained
  air_clearing | :air             | :content
  air_clean    | :air             | :content
  air_sweet    | :air             | :content
  fog          | :sky             | :wistful
  rain         | :sky             | :content
  wind         | :sky             | :wistful
  snow         | :sky             | :wistful
  sun          | :sky             | :content
  cold         | :warmth          | :pained
  mild         | :warmth          | :content
  hot          | :warmth          | :pained
}
