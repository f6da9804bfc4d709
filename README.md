# The Lichen Learns to Talk

A lichen is growing on the memorial plaque of an iron mill. It can speak, but only with the letters it has covered, each once per reply. You write the inscription, and visit once a decade from 1952 to 2042 while the town's air clears. With some tending, it gets from

    "reek."

through `"dirt. gale. ice."` to

    "the air is so pure i dine on it. the sun is reading me one letter at a
    time. it is not hot, not cold."

## Playing

    stet build
    tmp/main             # or tmp/main --seed 1, for a game that repeats

Type an inscription on one line, or press Enter for the usual one. Then:

| Type | To |
|-|-|
| `How is the weather?`, `town`, `How are you?` | ask about the weather, the town or the lichen |
| `water B2` | make it grow a little faster, and on that patch first |
| `scrub B2 C2` | clear patches and keep it off them for a decade. What you scrub off grows back elsewhere |
| `imagine B1 D2` | hear what it would be sure to say at the next visit if you watered those patches, or with none named, as things stand |
| `plan weather` | find the waterings that would do the most for one question |
| `find S` | see where a letter lies bare, and where you've already watered it |
| `wait`, or `next` | come back in ten years |
| `look`, `help` | see the plaque, read the rules |
| `quit`, `Goodbye, lichen` | say goodbye |

A question's topic is found by cue words, such as "cloudy" or "mill". One with "you" and no other cue is taken to be about the lichen, even "Do you think it will hail?"

Each visit has daylight to water or scrub three patches. A chore, a wait or a goodbye with a question mark in it isn't carried out. Nor is a chore with a mistyped patch, or a stray character such as `@` or an arrow key.

New letters only arrive with the next visit, so after a reply the narrator names those that the lichen will need to answer the same question then, or that would let it say more. Advice on a question about the lichen itself reckons on your watering it in that visit.

Imagining and planning cost no daylight. Their forecast counts the letters that are covered now and those on damp stone, unless there's more damp stone than the lichen can cover. The rest of its growth is chance, so it may say more. A plan never scrubs, and chooses only among the first 20 rows. An inscription has no limit, and a plan takes two seconds at most for one of up to 10 MB. `imagine` works on any row.

After its goodbye, the lichen says again the first words that it ever said to you, and you're told their year. It needs the letters for them, as for any reply, so if you've scrubbed some off and they haven't grown back, you're told which it lacks.

## What's proved

The claims are in src/game.stet, src/speech.stet, src/conversation.stet and src/proofs/. They're about what the game works out, and not how it reads your line or prints the page. They don't rule out a crash: indexes and arithmetic that aren't proved safe are checked at run time.

A *full answer* is all that the lichen would tell if it had the letters, and a *wording* is one of the phrasebook's ways to tell one fact. One reply is *fuller* than another if it tells more facts, or as many with more letters. Any words beat a grunt, all grunts are equal, and a grunt beats silence.

Of every answer and goodbye:

- It uses no letter more often than the lichen covers it.
- It's never blank: the lichen makes a sound, or lacks at least one letter.
- Its full answer is three facts, on three different subjects of the topic asked. A reply in words is made of whole wordings of those facts, and a grunt suits the first fact's feeling. The spoken text has just the letters of those wordings or that grunt.
- The covered letters can spell no fuller reply. It grunts only when it can spell no wording, and then gives the longest grunt that it can.
- It's silent only when it can spell no wording and no grunt. The letters that it then lacks are exactly those missing from one wording or grunt, and a lichen that covered them too would not be silent on the same full answer.

Of the advice on letters that it "will need":

- It's given just when the letters covered now could spell nothing for the next visit's full answer. It names exactly the letters missing from one wording or grunt.
- If at the next visit the lichen covers the letters that it had and any that it was said to need, it isn't silent on that question.
- For a question about the lichen itself, both rules suppose that it then remembers a watering as its last chore. The advice also leaves out its size, so the lichen may turn out to answer without those letters.
- The last visit and the goodbye have no advice of any kind.

Of tending and waiting:

- Nothing you type changes the inscription once it's carved. The lichen loses a cell only to a line that's read as scrubbing that patch, and a line that's read as neither a chore nor a wait changes nothing, except that an answer may become its first words.
- A line that's read as a chore changes no patch but those that it's read as naming. If one of its names isn't a patch, it changes nothing at all.
- After the inscription, a line with a `?` in it never ends the game, and changes nothing in it but the first words.
- Watering wets a patch's open stone, and scrubbing clears and fences it. Each takes one chore and touches no other patch. A chore is refused just when the daylight is gone, it's the last visit, or it would change nothing.
- In a decade the lichen gains that decade's growth, plus two cells for each watering and one for each cell scrubbed off, as far as there's open stone. That's at least six cells if there's room.
- A patch that you scrub is bare at the next visit. The lichen covers all the patches that you water before it takes any other stone, and it always covers them if you water only once or twice. If a patch gets both chores in a visit, the later one counts.

Of forecasts and plans:

- A forecast never promises too much. If you do just its waterings, wait, and ask on arrival, the lichen has the full answer and the letters that the forecast counted on. Its reply is at least as full, but may be in other words.
- Imagined waterings add up as real ones do. They're all accepted just when there's daylight for them, no patch comes twice, and each has a cell that's neither covered nor damp.
- A plan's waterings are in the first 20 rows, and none is refused. No others that you could still do there, in any order, have a fuller forecast for that topic, or as full a one with fewer waterings.
- A line that's read as `imagine` or `plan` doesn't end the game or change any of it, including the dice for the lichen's growth.

Of the first words:

- There are none at the start. The first line that's read as a question and answered in words sets them to that answer, with that visit. No other line sets or changes them.
- Saying them again uses no letter more often than the lichen then covers it. If it covers enough, they're word for word. Otherwise it's silent, and lacks exactly the letters that are missing.
- A lichen that has at least the letters that it had when it said them can say them again.

## What's only tested

- **The printed page.** The proofs stop at the reply and the plaque as values, and only count the letters of the spoken text. Generated games are played through main and read back. The picture, "Its letters", the quoted reply, the lacking letters, the advice, and where letters lie bare or are watered have to agree with each other and with those values. Pictures with wide glyphs are read back by themselves, at the widths that Unicode gives, which a terminal may not follow.
- **How the parting is printed:** that the first words come after the goodbye, just as they were first printed, and with the right year. Generated games are read back for this too.
- **Reading commands,** which includes finding a patch by its name, noticing a stray character, taking `find`'s letter as the plaque would, and doing the chore or the wait that was typed.
- **That a forecast counts the letters on damp stone** whenever the lichen can cover it all. A forecast that left them out would meet the proofs, and a plan is only proved best by its forecast.
- **How a forecast or a plan is printed,** which refusal `imagine` gives, and that a plan takes the earliest of equal patches, in reading order. Plans on small plaques are compared with trying every watering in the real game.
- **How long a plan takes.** slow/plan_speed.sh checks the two seconds on two hard inscriptions, and slow/plan_search.sh searches for one that takes longer. Both are run by hand.
- **What's in the phrasebook, and what the English means.** Each fact has at least twelve wordings. Each wording has to use a telltale of its fact, or deny a rival's, and use none that's at odds with it. A wording that added something false in words that the list doesn't know would still pass. The scenes are checked against their facts in the same way, so far as they show them.
- **Which letters are called lacking or needed:** that they're for the wording or grunt that needs the fewest letters that the plaque hasn't got, and among those, the fewest that the lichen doesn't cover.
- **The advice that it "could say more".** For a question about the lichen itself, this too supposes a watering and leaves out its size, so gaining those letters may not make the real answer fuller.
- What the lichen believes of its care, its size and your age, carving the inscription, and how the lichen creeps.
