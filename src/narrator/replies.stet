// Tells how the lichen answers a question, and how it says goodbye.
part of narrator

pub fn Page.show_reply(edit self, state: Game, topic: Topic, reply: Reply) {
  @show_speech(question(topic), reply, state.full_answer(topic), state.plaque)
  if advice.after_question(state, topic) is some(given) {
    @say(advice_text(given, state.plaque, history.year(state.visit + 1)))
  }
}

pub fn Page.show_parting(edit self, state: Game) {
  @show_speech("You say goodbye.", state.goodbye(), answers.farewell(state.visit), state.plaque)
  @show_first_words(state)
  @skip_line()
  @say(
    if state.is_last_visit() {
      "Your granddaughter comes back and asks who you were talking to. You tell her. After a while, "
        + "she unscrews her water bottle."
    } else {
      "You go off down the lane, and leave the plaque to the weather."
    }
  )
}

fn Page.show_first_words(edit self, state: Game) {
  first = state.first_words else return
  first_words = "the first words that it ever said to you, in {history.year(first.visit)}"
  reply = state.say_again(first)
  if reply is :silence(lacking) {
    lacks = listed(lacking, state.plaque.covered_letters())
    @say("Then it strains for {first_words}, but no sound comes. It lacks {lacks}.")
  } else {
    @say("Then it says again {first_words}.")
    @quote(reply)
  }
}

fn Page.show_speech(edit self, cue: Str, reply: Reply, answer: Answer, stone: Plaque) {
  @say("{cue} {manner(reply, answer, stone.covered_letters())}")
  if reply is not :silence(_) { @quote(reply) }
}

fn Page.quote(edit self, reply: Reply) { @say("\"{reply.spoken()}\"", indent: reply_indent) }

fn manner(reply: Reply, answer: Answer, covered: Letters) -> Text {
  match reply {
    :silence(lacking) =>
      "The lichen strains, but no sound comes. It lacks {listed(lacking, covered)}."
    :grunt(_) => grunting(answer[0].feeling)
    :words(clauses) => {
      effort = speaking(Letters.in_text(reply.spoken()).total())
      "{effort}, the lichen speaks of {series(subjects_told(clauses, answer))}."
    }
  }
}

// Naming these keeps a lone word such as "few" from being read as part of the clause before it.
fn subjects_told(clauses: [Text], answer: Answer) -> List<Text> {
  var titles = List<Text>()
  for at, clause in clauses {
    if not clause.is_empty() { titles.push(answer[at].subject.title) }
  }

  titles
}

table question(topic: Topic) -> Str {
  :weather => "You ask about the weather."
  :town    => "You ask about the town."
  :itself  => "You ask how it is."
}

table grunting(feeling: Feeling) -> Str {
  :pained  => "The lichen manages a pained noise."
  :wistful => "The lichen manages a wistful noise."
  :content => "The lichen manages a contented noise."
}

table speaking(letters_used: Int) -> Str {
  0..=7   => "With enormous effort"
  8..=19  => "Counting out its letters like small change"
  20..=39 => "After some thought"
  40..=69 => "As if it had been saving this up"
  else    => "With all the time in the world"
}
