// The lichen's many ways of saying each thing.
//
// Every wording has to be true of its fact when it stands alone, and say nothing on any other
// subject. That's what keeps a short answer honest: it's built from whole wordings, and never by
// dropping words such as "no" from a longer one.
import ./facts { Fact, Feeling }
import ./pattern
import ./search

const wordings_by_fact: List<List<Text>> = Fact.all.map(fact => expand_lines(patterns(fact)))

const grunts_by_feeling: List<List<Text>> =
  Feeling.all.map(feeling => expand_lines(sounds(feeling)))

// The fullest comes first.
pub fn wordings(fact: Fact) -> [Text] { wordings_by_fact[Int(fact)] }

// The longest comes first.
pub fn grunts(feeling: Feeling) -> [Text] { grunts_by_feeling[Int(feeling)] }

fn expand_lines(lines: Str) -> List<Text> {
  lines.lines().flat_map(line => pattern.expand(line)).sorted_by(text => -search.fullness(text))
}

table sounds(feeling: Feeling) -> Str {
  :pained  => "(ugh|urgh|urk|ack|ach|ech|erk|ow|oof|gah|grr|tss)"
  :wistful => "(oh|ohh|eh|er|erm|um|hm|hmm|hn)"
  :content => "(ah|aah|ahh|mm|mmm|oo|ooh|ha|hee)"
}

fn patterns(fact: Fact) -> Str {
  match fact {
    :air_choking => """
      (soot|tar|ash|acid|grit|i choke|no air|it stings)
      (foul|bad|black|bitter|vile) air(, i choke|)
      the air is (foul|soot|all soot|thick with soot|poison) (and it stings|and i choke on it|)
      i (eat|breathe|taste) (soot|tar|ash) (all day|from bell to bell|)
      """
    :air_smoky => """
      (smoke|fumes|reek|haze|smut|stale|dirt)
      (stale|sour|smoky|dirty|tired) air (still|)
      the air (is sour with|tastes of|still reeks of) (smoke|coal|old fires)
      (smoke|dirt) (in|on) the air(, so i sip it|, so i take it in small sips|)
      """
    :air_clearing => """
      (less soot|less tar|less ash|cleaner|clearer|easier)
      (better|cleaner|kinder|easier) air (now|at last|)
      the (smoke|soot|haze) (thins|lifts|is lifting) (and i dare to breathe|a little more each year|)
      """
    :air_clean => """
      (clean|fresh|pure|no soot|no tar|i breathe)
      (clean|fresh|good|fine) air (at last|)
      the air is (clean|fresh|rinsed) (and i breathe|and i breathe with my whole skin|and nothing stings|)
      """
    :air_sweet => """
      (sweet|pure|fresh|nectar)
      (sweet|pure|dear|such) air
      the air (is sweet with|tastes of|smells of) (leaves|grass|lime trees) (and nothing else|)
      the air is so (sweet|pure) (that i could live on it, and i do|i dine on it|)
      """
    :fog => """
      (fog|mist|murk|dim|no sun)
      (thick|dense|grey) (fog|mist) (all day|)
      (the|) (fog|mist) (hides|has eaten|has swallowed) the (lane|street|far side of the street)
      """
    :rain => """
      (rain|wet|drip|damp|it rains|drizzle)
      (soft|fine|thin|steady) rain (falls|on stone|)
      (the|) rain (runs|trickles) (into|down) (the|all my) letters (and i drink|)
      """
    :wind => """
      (wind|gale|gust|gusts|it blows|breeze)
      (a high|a wild|an east|a restless) wind
      the wind (tugs|pulls|worries) at (me|my edges) (but i hold on|)
      """
    :snow => """
      (snow|white|flakes|it snows)
      (soft|slow|silent) snow (falls|on stone|)
      snow (lies|settles) (on me|in the letters) (and says nothing|like a held breath|)
      """
    :sun => """
      (sun|light|shine|bright|sunlit|no rain)
      (the|) sun (is out|shines|on stone|is on me)
      the sun (reads|is reading) (me|the stone) (slowly|one letter at a time|)
      """
    :cold => """
      (cold|icy|ice|raw|chill|frost|not warm)
      (so|too|it is|it is bitter) cold
      (the|) (cold|frost) (bites|gets into the stone|has got into the heart of the stone)
      """
    :mild => """
      (mild|tepid|not cold|not hot|no frost)
      (it is|the day is) (mild|gentle|not hot, not cold)
      the (day|stone) is (as|) mild as (milk|the palm of a hand)
      """
    :hot => """
      (hot|heat|i bake|i roast)
      (so|too|it is|it is too) hot
      the (stone|wall) is (hot|an oven) (and i curl|and i crisp at the edges|)
      """
  }
}
