# The Lichen Learns to Talk

This is a game that you play in a terminal, a line at a time. A lichen is growing on the memorial plaque of an iron mill. It can speak, but only with the letters that it has grown over, and it can use each of them once in a reply.

You write the inscription, and then visit once a decade from 1952 to 2042, while the town's air clears. You ask the lichen about the weather, the town or itself, and you water and scrub the plaque to steer it toward the letters that it needs. At first it can hardly grunt. With some care, it may one day tell you that "the air is so pure i dine on it."

## A short game

Build the program and start it. A seed makes the lichen grow the same way each time, so leave it out when you want a game of your own.

    stet build
    tmp/main --seed 3

The lines that you type are marked here with `>`. Don't type that mark.

```text
THE LICHEN LEARNS TO TALK

By the gate of the iron mill there is a memorial plaque. Whatever grows on
it will have only those letters to speak with, so be generous.

What does it say? Type one line, or press Enter for the usual words.

> In memory of those who worked and died at the old iron mill

~ 1952. You are 8. ~
The fog is yellow and freezing, and all six chimneys are going. On the
plaque by the mill gate is a speck of something alive. It seems to be
clearing its throat.

    ┌─── A ───┬─── B ───┬─── C ───┬─── D ───┬─── E ───┬─── F ────┐
  1 │I N   M E M O R Y   o▒f▒▒▒T H O S E   W H O   W O R K E D   │
  2 │A N D   D I E D   a▒t▒  T H E   O L D   I R O N   M I L L   │
    └─────────┴─────────┴─────────┴─────────┴─────────┴──────────┘
      a▒ lichen    A  bare    A~ watered    A_ scrubbed

Its letters: a f o t

Ask it about the weather, the town or itself. Or:
  water B2    it will grow faster, and on that patch first
  scrub B2    clear that patch, and the crumbs take root elsewhere
  imagine B2  hear what that watering would let it say next time
  plan town   find the best patches to water for one question
  find S      see where a letter lies bare
  wait        come back in ten years
  look, help, quit

> How is the weather?

You ask about the weather. The lichen strains, but no sound comes. It lacks
an R.
To answer this in 1962, it will need another O. O lies bare in B1, D1, E1,
D2 and E2.

> plan weather

Water A1, C1 and E2.
In 1962 it would manage at least this much.
    The weather: "rain. not hot."

> water A1 C1 E2

You water A1. The lichen will make for the damp. (2 chores left)
You water C1. The lichen will make for the damp. (1 chore left)
You water E2. The lichen will make for the damp. (0 chores left)

> wait

~ 1962. You are 18. ~
You come off your shift into a mild rain that leaves grey spots on your
collar. There is a law about smoke now, and the mill has heard of it.

    ┌─── A ───┬─── B ───┬─── C ───┬─── D ───┬─── E ───┬─── F ────┐
  1 │i▒n▒▒▒m▒e▒M O R Y   o▒f▒▒▒t▒h▒O S E   W H O   W O R K E D   │
  2 │A N D   D I E D   a▒t▒  T H E   O L D   i▒r▒o▒n▒▒▒M I L L   │
    └─────────┴─────────┴─────────┴─────────┴─────────┴──────────┘
      a▒ lichen    A  bare    A~ watered    A_ scrubbed

Its letters: a e f h i×2 m n×2 o×2 r t×2

> weather

You ask about the weather. Counting out its letters like small change, the
lichen speaks of the sky and the temperature.
    "rain. not hot."
In 1972 it could say more if it gained a W. W lies bare in D1 and E1.

> goodbye

You say goodbye. With enormous effort, the lichen speaks of what comes
after.
    "i remain."
Then it says again the first words that it ever said to you, in 1962.
    "rain. not hot."

You go off down the lane, and leave the plaque to the weather.
```

## How to play

The plaque is divided into *patches*, each five cells wide. A patch's name is its column's letter and then its row's number, so E2 is the fifth patch of the second row, which holds IRON in the game above. The letters under the lichen are drawn in lower case, and listed beneath the plaque.

| Type | To |
|-|-|
| `How is the weather?`, `town`, `How are you?` | ask about the weather, the town or the lichen |
| `water B2` | make the lichen grow a little faster, and on that patch first |
| `scrub B2 C2` | clear patches and keep it off them for a decade, while what you scrub off grows back elsewhere |
| `imagine B1 D2` | hear what it would be sure to say at the next visit if you watered those patches, or as things stand if you name none |
| `plan weather` | find the waterings that would do the most for one question |
| `find S` | see where a letter lies bare, and where you've already watered it |
| `wait`, `next` | come back in ten years |
| `look`, `help` | see the plaque, or read the rules |
| `quit`, `Goodbye, lichen` | say goodbye |

**Asking.** The game finds a question's topic by cue words, such as "cloudy" or "mill". A question with "you" and no other cue is taken to be about the lichen, even "Do you think it will hail?"

The lichen has three facts to tell on each topic, which are its *full answer*, and it knows many *wordings* of each fact. It gives the fullest reply that it can spell. One reply is *fuller* than another if it tells more facts, or as many with more letters. Any words beat a grunt, all grunts are equal, and a grunt beats silence.

**Chores.** Each visit has daylight to water or scrub three patches. Scrubbing takes letters away at once, but new letters only arrive with the next visit. A chore, a wait or a goodbye with a question mark in it isn't carried out. Nor is a chore with a mistyped patch, or with a stray character such as `@` or an arrow key.

**Advice.** After a reply, the narrator names the letters that the lichen will need to answer the same question at the next visit, or that would let it say more. Advice on a question about the lichen itself supposes that you'll water it today, and leaves its size out. So it may turn out to answer without those letters, or to say no more with them.

**Forecasts.** Imagining and planning cost no daylight. Their forecast counts the letters that are covered now. It also counts those on damp stone, unless there's more damp stone than the lichen can cover. The rest of its growth is chance, so it may say more. `imagine` works on any row, but a plan chooses only among the first 20, and it never scrubs. An inscription has no limit, and a plan takes two seconds at most for one of up to 10 MB.

**Parting.** After its goodbye, the lichen says again the first words that it ever said to you, and you're told their year. It needs the letters for them, as for any reply. If you've scrubbed some off and they haven't grown back, you're told which it lacks.

[NOTES.md](NOTES.md) has the finer rules.

## What's proved

The compiler proves these promises for every game:

1. **The lichen never cheats.** No reply uses a letter more often than the lichen covers it.
2. **It says as much as it can.** Its reply is made of whole wordings of its full answer, and its letters can spell no fuller one.
3. **A silence is explained.** It's silent only when it can't even grunt. It then lacks at least one letter, and those that it lacks would be enough for that same answer.
4. **Your work is safe.** The inscription never changes, and the lichen loses only what you scrub.
5. **A forecast never promises too much.** If you do just its waterings, wait, and ask on arrival, the reply is at least as full, though it may be in other words.
6. **A plan is the best by its forecast.** No waterings that you could still do in the first 20 rows have a fuller forecast for that topic, or as full a one with fewer waterings.

The proofs are about what the game works out, and not about how it reads your line or prints the page. They don't rule out a crash either, since indexes and arithmetic that aren't proved safe are checked as the game runs.

These smaller things are proved too, and `stet prove --list-claims` prints the exact claims.

- **Replies.** A full answer's three facts are on different subjects of the topic. The lichen grunts only when it can spell no wording, and then gives the longest grunt that it can for the first fact's feeling. Promises 1 to 3 hold for its goodbye too.
- **Advice.** You're told that it "will need" letters just when those that it covers now could spell nothing at the next visit. If it keeps its letters and gains those, it isn't silent then. For a question about itself, both rules suppose that the last chore it remembers is a watering, and the first leaves out its size. The last visit has no advice.
- **Chores.** A chore changes only the patches that it's read as naming, and nothing at all if a name isn't a patch or a stray character was noticed. It's refused just when the daylight is gone, it's the last visit, or it would change nothing. Imagined waterings add up as real ones do, and a plan's are never refused.
- **Growth.** As far as there's room, the lichen gains each decade's growth of at least six cells, two more for each watering, and one for each cell scrubbed off. A patch that you scrub is bare at the next visit. It covers what you water before any other stone, and always covers it all if you water only once or twice. If a patch gets both chores, the later one counts.
- **Talk.** Once the plaque is carved, a line with a `?` never ends the game. Like any line that's read as neither a chore nor a wait, it changes nothing, except that an answer may become the lichen's first words. Imagining and planning don't even move the dice for its growth.
- **First words.** They're its first answer in words, and nothing replaces them. It says them again word for word if it covers the letters, and otherwise lacks exactly those that are missing.

## What's only tested

- **Reading your line** is only tested. That includes finding a patch by its name, noticing a stray character, taking `find`'s letter as the plaque would, and doing the chore or the wait that was typed.
- **The printed page** is checked by playing generated games and reading them back, since the proofs only count the letters of the spoken text. The picture, the reply, the lacking letters, the advice and where letters lie all have to agree. The parting has to give no advice, and to repeat the first words as they were printed, with the right year. Wide glyphs are checked at the widths that Unicode gives, which a terminal may not follow.
- **What the English means** is checked against a list of telltale words. Each fact has at least twelve wordings, and each has to affirm that fact or deny a rival, and use no telltale that's at odds with it. A wording that added something false in words that the list doesn't know would still pass. The scenes are checked in the same way, so far as they show their facts.
- **The choice of letters** to call lacking or needed is only tested. They're for the wording or grunt that needs the fewest letters that the plaque hasn't got, and among those, the fewest that the lichen doesn't cover. The advice that it "could say more" is only tested too.
- **A forecast's counting of damp letters** is only tested. One that left them out would meet the proofs, and a plan is only proved best by its forecast. Tests also check how both are printed, which refusal `imagine` gives, and that a plan takes the earliest of equal patches. On small plaques, they compare a plan with trying every watering.
- **A plan's two seconds** are checked by two scripts that are run by hand. slow/plan_speed.sh times three hard inscriptions, one of them 10 MB long, and slow/plan_search.sh searches for a slower one.
- **The rest** is only tested too: carving the inscription, how the lichen creeps, and what it believes of its care, its size and your age.

## Finding your way around the code

Start with `respond` in src/conversation.stet, which takes one line from the player, and then read `reply` in src/speech.stet, which is the heart of the game. A module's parts are in a folder of the same name. Each claim stands on the function that it's about, and the lemmas are all in src/proofs/.

| For | Read, in src/ |
|-|-|
| reading a line | command.stet, patch_names.stet |
| the visits, the chores and the stone | game.stet, plaque.stet, carving.stet |
| what the lichen means | answers.stet, facts.stet, history.stet |
| how it says it | speech.stet, search.stet, phrasebook.stet |
| looking ahead | advice.stet, forecast.stet, planner.stet |
| making a plan fast | sieve.stet, openings.stet, packed.stet |
| what's printed | narrator.stet, picture.stet |

A module's tests are beside it. Worked examples of play are in src/examples/, and src/lives.tests checks generated games. To check everything, run `stet prove --thorough` and then `stet test --thorough --scripts`.
