// The lichen's many ways of saying each thing.
//
// Every wording has to be true of its fact when it stands alone, whatever else is true that
// day. That's what keeps a short answer honest: it's built from whole wordings, and never by
// dropping words such as "no" from a longer one.
import ./facts { Fact, Feeling }
import ./pattern
import ./search

const wordings_by_fact: List<List<Text>> = Fact.all.map(fact => expand_lines(patterns(fact)))

const grunts_by_feeling: List<List<Text>> =
  Feeling.all.map(feeling => expand_lines(sounds(feeling)))

// The build works these out, so that a proof doesn't have to expand the patterns.
const are_wordings_clause_sized: Bool =
  wordings_by_fact.all(texts => texts.all(text => is_clause_sized(text)))

const are_grunts_longest_first: Bool = grunts_by_feeling.all(texts => is_longest_first(texts))

const are_grunts_audible: Bool =
  grunts_by_feeling.all(texts => texts.all(text => not text.is_empty()))

// Three of these together have fewer letters than telling one more fact is worth.
pub fn is_clause_sized(text: Str) -> Bool { 0 < text.size * 3 < search.worth_of_telling }

pub fn is_longest_first(texts: [Text]) -> Bool {
  every at, text in texts {
    every later in at..texts.size { texts[later].size <= text.size }
  }
}

// The fullest comes first.
pub fn wordings(fact: Fact) -> [Text] {
  claim every text in result { is_clause_sized(text) }

  prove are_wordings_clause_sized
  wordings_by_fact[Int(fact)]
}

pub fn grunts(feeling: Feeling) -> [Text] {
  claim is_longest_first(result)
  claim every text in result { not text.is_empty() }

  prove are_grunts_audible
  prove are_grunts_longest_first
  grunts_by_feeling[Int(feeling)]
}

fn expand_lines(lines: Str) -> List<Text> {
  lines.lines().flat_map(line => pattern.expand(line)).sorted_by(text => -search.fullness(text))
}

table sounds(feeling: Feeling) -> Str {
  :pained  => "(ugh|urgh|urk|ack|ach|ech|erk|ow|oof|gah|grr|tss)"
  :wistful => "(oh|ohh|eh|er|erm|um|hm|hmm|hn)"
  :content => "(ah|aah|ahh|mm|mmm|oo|ooh|ha|hee)"
}

fn patterns(fact: Fact) -> Str {
  match fact {
    :air_choking => """
      (soot|tar|ash|acid|grit|i choke|no air|it stings)
      (foul|bad|black|bitter|vile) air(, i choke|)
      the air is (foul|soot|all soot|thick with soot|poison) (and it stings|and i choke on it|)
      i (eat|breathe|taste) (soot|tar|ash) (all day|from bell to bell|)
      """
    :air_smoky => """
      (smoke|fumes|reek|haze|smut|stale|dirt)
      (stale|sour|smoky|dirty|tired) air (still|)
      the air (is sour with|tastes of|still reeks of) (smoke|coal|old fires)
      (smoke|dirt) (in|on) the air(, so i sip it|, so i take it in small sips|)
      """
    :air_clearing => """
      (less soot|less tar|less ash|cleaner|clearer|easier)
      (better|cleaner|kinder|easier) air (now|at last|)
      the (smoke|soot|haze) (thins|lifts|is lifting) (and i dare to breathe|a little more each year|)
      """
    :air_clean => """
      (clean|fresh|pure|no soot|no tar|i breathe)
      (clean|fresh|good|fine) air (at last|)
      the air is (clean|fresh|rinsed) (and i breathe|and i breathe with my whole skin|and nothing stings|)
      """
    :air_sweet => """
      (sweet|pure|fresh|nectar)
      (sweet|pure|dear|such) air
      the air (is sweet with|tastes of|smells of) (leaves|grass|lime trees) (and nothing else|)
      the air is so (sweet|pure) (that i could live on it, and i do|i dine on it|)
      """
    :fog => """
      (fog|mist|murk|dim|no sun)
      (thick|dense|grey) (fog|mist) (all day|)
      (the|) (fog|mist) (hides|has eaten|has swallowed) the (lane|street|far side of the street)
      """
    :rain => """
      (rain|wet|drip|damp|it rains|drizzle)
      (soft|fine|thin|steady) rain (falls|on stone|)
      (the|) rain (runs|trickles) (into|down) (the|all my) letters (and i drink|)
      """
    :wind => """
      (wind|gale|gust|gusts|it blows|breeze)
      (a high|a wild|an east|a restless) wind
      the wind (tugs|pulls|worries) at (me|my edges) (but i hold on|)
      """
    :snow => """
      (snow|white|flakes|it snows)
      (soft|slow|silent) snow (falls|on stone|)
      snow (lies|settles) (on me|in the letters) (and says nothing|like a held breath|)
      """
    :sun => """
      (sun|light|shine|bright|sunlit|no rain)
      (the|) sun (is out|shines|on stone|is on me)
      the sun (reads|is reading) (me|the stone) (slowly|one letter at a time|)
      """
    :cold => """
      (cold|icy|ice|raw|chill|frost|not warm)
      (so|too|it is|it is bitter) cold
      (the|) (cold|frost) (bites|gets into the stone|has got into the heart of the stone)
      """
    :mild => """
      (mild|tepid|not cold|not hot|no frost)
      (it is|the day is) (mild|gentle|not hot, not cold)
      the (day|stone) is (as|) mild as (milk|the palm of a hand)
      """
    :hot => """
      (hot|heat|i bake|i roast)
      (so|too|it is|it is too) hot
      the (stone|wall) is (hot|an oven) (and i curl|and i crisp at the edges|)
      """
    :works_roaring => """
      (din|roar|clang|noise|toil|it roars)
      (the|) (mill|furnace) (roars|thunders|never sleeps)
      (the|) (hammers|engines) (pound|shake my wall) (all night|day and night|)
      the mill eats (coal|coal and men) (and is never full|)
      """
    :works_failing => """
      (less din|less work|slow mill|debt|it ails)
      (the|) (mill|furnace) (ails|slows|coughs|is tired|falters)
      (the|) (hammers|engines) (miss a beat|grow slow) (like an old heart|)
      """
    :works_shut => """
      (shut|idle|closed|no din|no work|locked)
      (the|) (mill|gate) (is|) (shut|chained|locked)
      the (mill|furnace) (has stopped|is silent) (and my wall is still|and i can hear myself grow|)
      """
    :works_ruined => """
      (ruin|rust|rot|wreck|no roof|rubble)
      (the|) mill (rots|rusts|falls in|is a ruin)
      (nettles|birches|weeds) (stand|clock in) (at the mill|where the men stood)
      the mill is (rust|ribs) and (crows|pigeons)
      """
    :works_homes => """
      (homes|flats|lofts|new roof|tenants)
      (the|) mill is (homes|flats) (now|)
      (babies|people|cats) (sleep|dream) (in the mill|where the hammers fell|where the furnace stood)
      """
    :works_green => """
      (ivy|green|nests|moss|leafy|overgrown)
      (the|) mill (wears|is all) (ivy|leaves|green) (now|)
      (owls|bats) (nest|keep house) in the (stack|last chimney) (and have the night to themselves|)
      """
    :town_crowded => """
      (men|boots|crowds|busy|feet|throng)
      (many|so many|a tide of) (men|boots|caps|feet)
      (a thousand|ten thousand) (boots|caps) (go by|pass me) (at dawn|at the whistle|)
      """
    :town_leaving => """
      (men go|they go|some go|fewer|exodus)
      (folk|people|the young) (leave|drift off) (one by one|on the early train|)
      (each|every) year (more|a few more) (doors stay shut|windows go dark)
      """
    :town_empty => """
      (few|empty|hush|deserted|few stay)
      (few|so few|hardly any) (feet|people|steps) (now|)
      the (lane|street|town) is (so empty|so hushed) (that a fox has the run of it|)
      """
    :town_returning => """
      (kids|prams|voices|chatter|new faces)
      (folk|people|children) (return|are back|have come home)
      (children|kids) (run|shout|chalk suns) in the (lane|street) (again|and not one coughs|)
      """
    :town_settled => """
      (settled|at home|rooted|they stay|thriving)
      (folk|people|the young) (stay|thrive|take root) (here|here now|)
      (folk|people) (live long|grow old) here now(, as i have always advised|)
      """
    :dead_mourned => """
      (tears|grief|loss|sobs|widows|they mourn)
      (widows|mothers|sons) (weep|mourn) (here|for the dead|)
      (a widow|a mother) (comes to touch|still touches) (the stone|one letter) (on sundays|)
      """
    :dead_fading => """
      (names fade|grief thins|less grief|few mourn|rare tears)
      (the dead|the lost|their faces) (fade|grow faint|slip from mind) (a little|year by year|)
      the wreath (is|gets) smaller (each year|)
      """
    :dead_forgotten => """
      (unread|forgotten|no tears|unmourned|no roses)
      (no one|nobody|none) (else reads|but you reads) (this|the stone|the stone now)
      the dead (have|are left with) (only|just) (us|you and me|you and a lichen)
      """
    :dead_remembered => """
      (roses|honor|recalled|remembered|not forgotten)
      (the dead|the lost) are (known|named|spoken of) again
      (someone|a child|a stranger) (left roses|asked who they were|read the stone aloud to the dead)
      """
    :dead_at_rest => """
      (peace|at rest|asleep|at ease|they sleep)
      (the dead|the lost) (rest|sleep) (easy|well|at last|)
      the dead (sleep|lie easy) (under me|behind the stone) (and lend me their letters|and let me do the talking|)
      """
    :scrubbed => """
      (sore|hurt|torn|i ache|i smart|scraped)
      (you|your brush) (hurt|tore|scoured) me
      i (am sore|still ache) where (you scrubbed|the brush went) (but i forgive you|and i miss those letters|)
      """
    :watered => """
      (i drank|sated|fed|tended|slaked|thanks)
      (you|your hand) (fed|watered|tended) me
      you (gave|brought) me water (and i drank|and i will turn it into words|)
      """
    :untended => """
      (alone|i wait|i sit|let be|untended|unfed)
      i (am|was) (let be|left alone|left to myself)
      (no one|no hand) tends me(, so i wait|, but i am good at waiting|)
      """
    :speck => """
      (a dot|tiny|wee|a mote|speck|a spot)
      i am (a|just a|only a) (dot|mote|speck) (on stone|with a lot on its mind|)
      """
    :small => """
      (small|little|a stain|a coin|not big)
      i am (small|little|a stain|coin sized) (yet|but i hold on|and made of borrowed letters|)
      """
    :middling => """
      (a mat|a hand|a saucer|half grown|fair size)
      i am (a saucer|a hand|a palm) (wide|across) (now|and all of it listens|)
      i am two lives in one (coat|skin), (a hand wide|half grown)
      """
    :broad => """
      (wide|vast|big|broad|a map|not small)
      i am (wide|vast|broad) (now|as a map|)
      i am a (wide|broad) (green|slow green) (country|shawl) (laid over their words|and every letter is a mouth|)
      """
    :you_young => """
      (child|a tot|kid|you, new|young one)
      you are (so|) (new|young|a child) (and quick|and stand on tiptoe to see me|)
      """
    :you_grown => """
      (you, tall|adult|you grew|tall one)
      you (are tall|are grown|got tall) (now|and still you come|and still you stop for me|)
      """
    :you_old => """
      (old one|elder|you, old|old friend|old pal)
      you are (old|grey|slow) (now|like me|and creased, and more like me each time|)
      """
    :goodbye => """
      (bye|adieu|so long|farewell|go well|rest|ta ta)
      (go|rest) (gently|softly|easy)( now|, dear one|)
      (goodbye|farewell), and thank you for (asking|the talk|stopping to ask)
      """
    :will_remember => """
      (i stay|i remain|i keep you|i hold on|i last)
      i (will|shall) (keep|remember|hold) you (too|always|with the others|)
      i (will|shall) (spell|say) your name (to the stone|when i have grown the letters)
      """
  }
}
