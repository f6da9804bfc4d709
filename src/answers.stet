// All that the lichen would tell if it had the letters.
import ./facts { Fact, Subject }
import ./history { VisitNumber }
import ./plaque { Chore }
import ./speech { Answer }

pub type Topic = weather | town | itself

// The full answer of a lichen that remembers that care, and covers that many cells.
pub fn to_question(topic: Topic, visit: VisitNumber, care: Chore?, size: Int) -> Answer {
  match topic {
    :weather => history.visits[visit].weather
    :town => history.visits[visit].town
    :itself => [care_fact(care), size_fact(size), visitor_fact(history.age(visit))]
  }
}

// As much of a coming visit's full answer as can be known beforehand. It reckons on a watering, and
// leaves out the size, which depends on chores still to do.
pub fn foreseen(topic: Topic, visit: VisitNumber) -> Answer {
  match topic {
    :weather => history.visits[visit].weather
    :town => history.visits[visit].town
    :itself => [:watered, visitor_fact(history.age(visit))]
  }
}

pub fn farewell(visit: VisitNumber) -> Answer {
  claim has_three_subjects(result)
  claim every fact in result { fact.subject is :parting | :visitor | :promise }

  [:goodbye, visitor_fact(history.age(visit)), :will_remember]
}

table care_fact(last_chore: Chore?) -> Fact {
  none         => :untended
  some(:water) => :watered
  some(:scrub) => :scrubbed
}

table size_fact(cells: Int) -> Fact {
  0..=14   => :speck
  15..=49  => :small
  50..=109 => :middling
  else     => :broad
}

table visitor_fact(age: Int) -> Fact {
  0..=17  => :you_young
  18..=64 => :you_grown
  else    => :you_old
}

// Such an answer doesn't contradict itself, so no part of it can contradict the whole.
pub spec fn has_three_subjects(answer: Answer) -> Bool {
  answer.size == 3
    and answer[0].subject != answer[1].subject
    and answer[0].subject != answer[2].subject
    and answer[1].subject != answer[2].subject
}

pub spec fn is_about(subject: Subject, topic: Topic) -> Bool {
  match topic {
    :weather => subject is :air | :sky | :warmth
    :town => subject is :works | :people | :the_dead
    :itself => subject is :care | :size | :visitor
  }
}
