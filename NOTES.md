# Notes

## Open questions about the spec
- What makes one reply "fuller" than another? Here, a full answer tells three facts. The reply that tells more of them is fuller, and between two that tell as many, the one with more letters.
- Enough for when? The lacking letters would be enough for today's answer, but new letters only arrive with the next visit, when the facts have moved on. So a player can water just what the narrator names, and still meet silence, as with `--seed 2`, the usual inscription and the weather in 1952. Over seeds 0 to 199, of the lichens that were silent in 1952, these were still silent in 1962 with that watering, and with no tending: 23 and 99 of 168 on the weather, 2 and 85 of 176 on the town, and 21 and 23 of 123 on itself, where the watering itself changes the answer. Should the narrator keep saying what's lacking today, and advise for the next visit? That would steer better, but would hint at what's to come.
- Should a chore or a wait that ends in "?" be carried out? Here punctuation is ignored, so "Wait?" passes ten years and "scrub B2?" scrubs, and neither can be undone. They could get a hint instead.
- Does the game end? Here it lasts one life: ten visits, from 1952 to 2042. Nothing is saved between runs.

## Rules that must always hold
1. No reply uses a letter more often than the lichen covers it.
2. A shortened answer never contradicts the full one it stands for.
3. The lichen gives the fullest answer it can spell.
4. When it can spell nothing suitable, the narrator says which letters it lacks, and those letters would be enough for today's answer.
5. The lichen loses only the letters that I scrub, and the inscription never changes.
6. It grows first where I water, and stays off what I scrubbed until my next visit.

## Other rules
- An inscription is carved in capitals, 30 cells to a row, and can be any length. It needs a letter from A to Z, or it's asked for again.
- An accented letter counts as its plain one. A styled letter, or a sign that stands for letters, such as ﬆ, Ⅳ or ™, is carved as those letters. Digits, fractions, punctuation, other scripts and letters of their own such as Ø, Ł and Æ are carved as they were typed but give no letter, and control characters are dropped.
- A cell is two columns wide in the picture. If a glyph fills it, its lichen, water or scrubbing is drawn on a line beneath, and a glyph that's wider carries on in the next cell.
- Spaces and punctuation in a reply cost nothing.
- The lichen grunts only when it can spell no words, and then gives the longest grunt that it can.
- The letters that are called lacking are the fewest that would do, preferring ones that the plaque has. If it has none or too few of one, the narrator says so.
- The advice names the fewest letters that would let one clause grow while the others stay as they are. If the plaque has none that would, there's no advice.
- It starts on 5 cells, and gains from 6 in the first decade to 21 in the last, whatever the plaque's size. Each watering adds 2, and each cell scrubbed off adds 1.
- Scrubbing takes letters away at once, while watering shows at the next visit. If a patch gets both, the later chore decides whether it's damp or fenced off.
- A lichen that's scrubbed away or fenced in starts again from a spore.
- The lichen tells of the last chore that it felt, in this visit or the one before, and is otherwise untended. It feels any watering, but not the scrubbing of bare stone.
- A chore that would change nothing is refused and costs no daylight. One mistyped patch cancels its whole line.
- A line that begins with water, scrub, find, look or help is that command, even if a question follows. Patches are named one by one, so "scrub A1-C1" leaves B1 alone.
- The last visit has no chores and no advice. Waiting then ends the game, as quitting does at any time, with the lichen's goodbye. The end of input ends it without one.
- A question's topic is found by cue words, which include the name of each subject that the narrator says it speaks of. One that touches several topics is about the weather first, then the town, then the lichen, so any other question with "you" in it is about the lichen.
