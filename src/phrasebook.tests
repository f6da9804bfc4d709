fn is_plain(wording: Str) -> Bool {
  not wording.is_empty()
    and not wording.contains(" ,")
    and wording.bytes.all(byte => byte is 'a'..='z' | ' ' | ',')
}

test "each fact has many wordings, all in letters that can be counted" {
  fact = each(Fact.all)
  expect wordings(fact).size >= 12
  for wording in wordings(fact) {
    expect is_plain(wording)
    expect wording.size * 3 < search.worth_of_telling
  }
}

test "no wording stands for two facts, unless one is a stronger form of the other" {
  for fact in Fact.all {
    for rival in Fact.all[..Int(fact)] {
      if rival.subject != fact.subject or (rival, fact) is (:air_clean, :air_sweet) { continue }
      expect wordings(fact).filter(wording => wordings(rival).has(wording)) == []
    }
  }
}

test "no grunt stands for two feelings" {
  for grunt in grunts(each(Feeling.all)) {
    expect is_plain(grunt)
    expect Feeling.all.count(feeling => grunts(feeling).has(grunt)) == 1
  }
}

// What some English words tell a listener: that one of these facts holds. Where phrases overlap
// the longest counts, so "less soot" isn't read as "soot". Each is a pattern, as in the phrasebook.
const telltales: List<(Text, List<Fact>)> = [
  ("soot, smoke, tar, ash, haze, foul, dirt, dirty, stale, stings", [:air_choking, :air_smoky]),
  ("choke, poison, acid, grit, vile, (no|bad|black|bitter) air", [:air_choking]),
  ("i breathe (soot|tar|ash)", [:air_choking]),
  ("fumes, reek, reeks, smut, sour, smoky, tired air, old fires, tastes of coal", [:air_smoky]),
  ("less (soot|tar|ash), (smoke|soot|haze) (thins|lifts|is lifting)", [:air_clearing]),
  ("cleaner, clearer, easier, (better|kinder) air", [:air_clearing]),
  ("clean, fresh, pure, (good|fine) air, i breathe", [:air_clean, :air_sweet]),
  ("rinsed", [:air_clean]),
  ("sweet, nectar, (dear|such) air, (of|with) (leaves|grass|lime trees)", [:air_sweet]),
  ("fog, mist, murk, dim", [:fog]),
  ("rain, rains, drizzle, wet, drip, damp", [:rain]),
  ("wind, gale, gust, gusts, blows, breeze", [:wind]),
  ("snow, snows, white, flakes", [:snow]),
  ("sun, sunlit, bright, dry, light, shine, shines", [:sun]),
  ("cold, frost, ice, icy, raw, chill", [:cold]),
  ("warm", [:mild, :hot]),
  ("mild, tepid, gentle", [:mild]),
  ("hot, heat, bake, roast, oven", [:hot]),
  ("work, open, hums", [:works_roaring, :works_failing]),
  ("din, roar, roars, clang, noise, toil, thunders, pound, shake", [:works_roaring]),
  ("never sleeps, eats coal (and men|)", [:works_roaring]),
  ("less (din|work), slow mill, debt, ails, slows, falters, is tired", [:works_failing]),
  ("(mill|furnace) coughs, miss a beat, grow slow", [:works_failing]),
  ("shut, idle, closed, locked, chained, stopped, is silent", [:works_shut]),
  ("ruin, rust, rusts, rot, rots, wreck, rubble, no roof, falls in, ribs", [:works_ruined]),
  ("nettles, birches, weeds", [:works_ruined]),
  ("homes, flats, lofts, new roof, tenants, (babies|people|cats) (sleep|dream)", [:works_homes]),
  ("ivy, green, leaves, leafy, moss, overgrown, nests, owls, bats", [:works_green]),
  ("crowds, busy, many, men, boots, caps, feet, throng", [:town_crowded]),
  ("(men|they|some) go, fewer, exodus, leave, drift off", [:town_leaving]),
  ("doors stay shut, windows go dark", [:town_leaving]),
  ("empty, deserted, hush, hushed, (few|hardly any) (feet|)", [:town_empty]),
  ("kids, children, prams, voices, chatter, new faces", [:town_returning]),
  ("return, are back, come home", [:town_returning]),
  ("settled, at home, rooted, take root, thrive, thriving, live long, grow old", [:town_settled]),
  ("(they|folk|people|the young) stay", [:town_settled]),
  ("tears, grief, mourn, weep, sobs, loss, widow, widows, mother", [:dead_mourned]),
  ("fade, grow faint, slip from mind, wreath (is|gets) smaller", [:dead_fading]),
  ("grief thins, less grief, few mourn, rare tears", [:dead_fading]),
  (
    "forgotten, unread, unmourned, (else|but you) reads, (only|just) (us|you and)",
    [:dead_forgotten],
  ),
  ("roses, remembered, recalled, honor, (known|named|spoken of) again", [:dead_remembered]),
  ("who they were, aloud", [:dead_remembered]),
  ("peace, at rest, at ease, asleep, (they|dead|lost) (sleep|rest|lie easy)", [:dead_at_rest]),
  ("sore, hurt, brush, ache, smart, torn, tore, scraped, scoured, scrubbed", [:scrubbed]),
  ("water, watered, tended, fed, drank, sated, slaked, thanks", [:watered]),
  (
    "alone, untended, unfed, i (wait|sit), let be, left to myself, no (one|hand) tends",
    [:untended],
  ),
  ("tiny, wee, dot, mote, speck, spot", [:speck]),
  ("small, little", [:speck, :small]),
  ("stain, coin", [:small]),
  ("mat, a (saucer|hand|palm) (wide|), half grown, fair size", [:middling]),
  ("big, vast, broad, wide, map, green (country|shawl)", [:broad]),
  ("young, new, child, kid, tot, tiptoe", [:you_young]),
  ("tall, adult, grown, you grew", [:you_grown]),
  ("old, elder, creased, you are (grey|slow)", [:you_old]),
  ("bye, goodbye, adieu, farewell, so long, ta ta, rest, go (well|gently|softly|easy)", [:goodbye]),
  ("i (stay|remain|last|keep you|hold on), (will|shall) (keep|remember|hold)", [:will_remember]),
  ("your name", [:will_remember]),
  // These have a telltale in them, but tell nothing.
  ("a little, small sips, a few more, the young, old heart, but i hold on", []),
  ("palm of a hand, men stood, have grown, child (left|asked|read)", []),
]

const facts_by_phrase: Map<Text, List<Fact>> = Map.of_pairs(telltales.flat_map(entry => {
  phrases = entry.0.split(',').list().flat_map(short => pattern.expand(short))
  phrases.map(phrase => (phrase, entry.1))
}))

data Sign { facts: List<Fact>, is_denied: Bool }

fn signs_in(wording: Str) -> List<Sign> {
  words = wording.words().map(word => word.trim_suffix(","))
  var signs = List<Sign>(), at = 0, is_denied = false
  while at < words.size {
    var end = words.size
    while end > at and not facts_by_phrase.has(words[at..end].join(" ")) { end -= 1 }
    if facts_by_phrase.get(words[at..end].join(" ")) is some(facts) and not facts.is_empty() {
      signs.push(Sign { facts, is_denied })
    }

    is_denied = end == at
      and (words[at] is "no" | "not" | "nothing" | "never"
        or (is_denied and words[at] is "a" | "so" | "yet" | "longer"))
    at = max(end, at + 1)
  }

  signs
}

fn Sign.fits(self, fact: Fact) -> Bool {
  if not @is_denied { return @facts.has(fact) }

  // Only a rival can be denied, since any fact on another subject may be in the same answer. Nor
  // can a thing be denied while it's only waning.
  @facts[0].subject == fact.subject
    and not @facts.has(fact)
    and fact is not :air_clearing | :works_failing | :dead_fading
}

fn could_mean(wording: Str, fact: Fact) -> Bool {
  signs = signs_in(wording)
  not signs.is_empty() and signs.all(sign => sign.fits(fact))
}

test "a wording affirms what its fact implies or denies what it rules out, and does nothing else" {
  fact = each(Fact.all)
  expect wordings(fact).filter(wording => not could_mean(wording, fact)) == []
}

test "each fact has a telltale of its own" {
  fact = each(Fact.all)
  expect wordings(fact)
    .any(wording => Fact.all.filter(any_fact => could_mean(wording, any_fact)) == [fact])
}

test "a wording that contradicts its fact would be caught, even in unknown words" {
  (wording, fact) = each(
    ("the mill is open", Fact.works_shut),
    ("the gate is no longer locked", Fact.works_shut),
    ("the mill is bare brick", Fact.works_green),
    ("the young stay", Fact.town_leaving),
    ("the dead are not at rest", Fact.dead_at_rest),
    ("you are old", Fact.you_young),
    ("you are a child", Fact.you_old),
    ("soot", Fact.air_clearing),
    ("no soot", Fact.air_clearing),
    ("clean air, no rain", Fact.air_clean),
  )
  expect not could_mean(wording, fact)
}

test "it makes no contented noise about what harms it or the town" {
  expect each(Fact.air_choking, Fact.air_smoky, Fact.works_roaring, Fact.scrubbed).feeling
    == :pained
  expect each(Fact.works_failing, Fact.works_shut, Fact.works_ruined, Fact.untended).feeling
    == :wistful
}
