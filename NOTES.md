# Notes

## Rules that must always hold
1. No reply uses a letter more often than the lichen covers it. A forecast is the narrator's, and may use letters that aren't covered yet.
2. A shortened answer never contradicts the full one it stands for.
3. The lichen gives the fullest answer it can spell.
4. When it can spell nothing suitable, the narrator says which letters it lacks, and those letters would be enough for today's answer.
5. The lichen loses only the letters that I scrub, and the inscription never changes.
6. It grows first where I water, and stays off what I scrubbed until my next visit.
7. If at the next visit the lichen covers the letters that it had and those I was told it would need, it isn't silent on that question. For a question about itself, this holds when the last chore that it felt was a watering, and it still remembers it.
8. A line with a question mark never ends the game, and changes nothing in it, except that the answer may be remembered as the lichen's first words.
9. If I do just the waterings behind a forecast, none is refused, and when I wait and ask on arrival, the reply is at least as full as the forecast.
10. No waterings that I could still do today, in the first 20 rows, have a fuller forecast for that topic than the plan's. An inscription has no limit, and the plan comes within two seconds for one of up to 10 MB.
11. Imagining and planning never change the game, or how the lichen will grow.
12. What it says again at the parting is, word for word, the first answer in words that I heard, with the right year. Rule 1 has no exception, so it says that answer whole or not at all. If I've scrubbed off letters that it needs, the narrator names what it lacks.
13. A line with a mistyped patch changes nothing, and no chore touches a patch that I didn't name.
14. Where the narrator says that a letter lies bare, it's neither covered nor damp, and where it's said to be watered, it's damp.

## Other rules
- A game lasts one life: ten visits, from 1952 to 2042. Nothing is saved between runs.
- A full answer tells three facts. The reply that tells more of them is fuller, and between two that tell as many, the one with more letters.
- An inscription is carved in capitals, 30 cells to a row, and can be any length. It needs a letter from A to Z, or it's asked for again.
- An accented letter counts as its plain one. So do Ø, Ł, Đ and Ħ, in either case, which keep their strokes in the picture and draw the lichen as any letter does. A styled letter, or a sign that stands for letters, such as ﬆ, Ⅳ or ™, is carved as those letters. Digits, fractions, punctuation, other scripts, rarer stroked letters such as Ŧ, Ǥ and Ƶ, and letters of their own such as Æ, Þ and Ð (eth) are carved as they were typed but give no letter, and control characters are dropped.
- `find` takes whatever would be carved as one cell that gives a letter, such as é, Ø, Ｒ or Ⓐ, as that plain letter. The rest, such as ß, Æ and Ŧ, get the hint.
- A cell is two columns wide in the picture. If a glyph fills it, its lichen, water or scrubbing is drawn on a line beneath, and a glyph that's wider carries on in the next cell.
- Spaces and punctuation in a reply cost nothing.
- The lichen grunts only when it can spell no words, and then gives the longest grunt that it can.
- The letters that are called lacking are for the wording or grunt that needs the fewest letters that the plaque hasn't got, and among those, the fewest that the lichen doesn't cover.
- The advice goes by the letters covered now, and the next visit's full answer to the same question. For a question about the lichen, it reckons on a watering and on my age then, and leaves the lichen's size out.
- If the lichen would be silent then, the advice names the letters that it will need, chosen as lacking letters are. Otherwise it names the fewest that would let one clause grow while the others stay as they are. If the plaque has none that would, there's no advice.
- The narrator says where the advised letters lie, or that the plaque has none or too few of one. It doesn't say so of letters that are only lacking today.
- There and in `find`, it first names every patch where the letter is already watered, and then up to six where it lies bare, and "elsewhere" for the rest. Each list is in reading order, and is left out if it's empty. Scrubbed stone counts as bare.
- It starts on 5 cells, and gains from 6 in the first decade to 21 in the last, whatever the plaque's size. Each watering adds 2, and each cell scrubbed off adds 1.
- Scrubbing takes letters away at once, while watering shows at the next visit. If a patch gets both, the later chore decides whether it's damp or fenced off.
- A lichen that's scrubbed away or fenced in starts again from a spore.
- The lichen tells of the last chore that it felt, in this visit or the one before, and is otherwise untended. It feels any watering, but not the scrubbing of bare stone.
- A chore that would change nothing is refused and costs no daylight. One mistyped patch cancels its whole line.
- A `water`, `scrub` or `imagine` line may hold only A to Z in either case, 0 to 9, white space of any kind and `, . ; : ! ? -`. Any other character counts as a mistyped patch, even before the first word.
- A line that begins with water, scrub, imagine, plan, find, look or help is that command, even if a question follows. Patches are named one by one, so "scrub A1-C1" leaves B1 alone.
- A line whose first word is goodbye or bye is a goodbye, whatever follows, as in "Bye-bye, lichen". `quit` and `exit` have to stand alone.
- A line that has a `?` anywhere, and would otherwise water, scrub, wait or quit, only gets a hint, even at the last visit or if it names no real patch. Only that character counts, and not ¿ or ？. The inscription is carved whether or not it has one.
- The last visit has no chores and no advice. Waiting then ends the game, as quitting does at any time, with the lichen's goodbye. The end of input ends it without one.
- A question's topic is found by cue words, which include the name of each subject that the narrator says it speaks of. One that touches several topics is about the weather first, then the town, then the lichen.
- A forecast is for my arrival at the next visit, after today's chores so far and the waterings in question. It costs no daylight, and goes by the full answer that the lichen would really have then, with its true keeping and size.
- A forecast counts the letters covered now and those on damp cells. If the damp cells outnumber the coming growth, it counts none of them, and says so. A forecast of silence names no lacking letters.
- `imagine` reads names as `water` does, in any row, and with none it forecasts things as they stand. A mistyped name gets only a hint. Otherwise, if a watering would be refused, only the first refusal is printed.
- `plan` never scrubs. To it, any words beat a grunt, all grunts are equal, and a grunt beats silence. Among equals it takes the fewest waterings, and then the earliest patches in reading order, comparing the first, then the second, then the third.
- A plan about the lichen may water stone just to change its keeping or its size, even if that leaves more damp stone than it can cover.
- At the last visit, `imagine` and `plan` only say that there's no next visit, whatever follows the word.
- Its first words are its earliest reply in words to a question about the weather, the town or itself, with or without a `?`. A grunt, a silence, a forecast and the goodbye don't count.
- It says them again straight after any goodbye, with the year of the visit in which it first said them, and no advice. If it has never answered in words, the parting doesn't mention them.
- They're a reply of their own, so the goodbye uses up none of their letters. It needs to cover those letters at the parting, on any cells, so ones that were scrubbed off and have grown back will do.
