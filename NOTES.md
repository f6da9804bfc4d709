# Notes

## Rules that must always hold
1. No reply uses a letter more often than the lichen covers it, not even its first words at the parting. A forecast is the narrator's, and may use letters that aren't covered yet.
2. The lichen gives the fullest answer that it can spell, and a shortened answer never contradicts the full one it stands for.
3. When it can spell nothing suitable, the narrator says which letters it lacks, and those letters would be enough for today's answer.
4. If at the next visit the lichen covers the letters that it had and those I was told it would need, it isn't silent on that question. For a question about itself, this holds when the last chore that it felt was a watering, and it still remembers it.
5. The inscription never changes, and the lichen loses only the letters that I scrub. No chore touches a patch that I didn't name, and a line with a mistyped patch changes nothing.
6. It grows first where I water, and stays off what I scrubbed until my next visit.
7. Imagining, planning and a line with a question mark never end the game, or change anything in it, including how the lichen will grow. The one exception is that the answer to a question may be remembered as its first words.
8. If I do just the waterings behind a forecast, none is refused, and when I wait and ask on arrival, the reply is at least as full as the forecast.
9. No waterings that I could still do today, in the first 20 rows, have a fuller forecast for that topic than the plan's. An inscription has no limit, and the plan comes within two seconds for one of up to 10 MB.
10. What it says again at the parting is, word for word, the first answer in words that I heard, with the right year. It says that answer whole or not at all, and if it can't, the narrator names what it lacks.
11. Where the narrator says that a letter lies bare, it's neither covered nor damp, and where it's said to be watered, it's damp.

## Other rules

### The plaque
- An inscription is carved in capitals, 30 cells to a row. It needs a letter from A to Z, or it's asked for again.
- An accented letter counts as its plain one. So do Ø, Ł, Đ and Ħ, in either case, which keep their strokes in the picture and draw the lichen as any letter does. A styled letter, or a sign that stands for letters, such as ﬆ, Ⅳ or ™, is carved as those letters.
- Digits, fractions, punctuation, other scripts, rarer stroked letters such as Ŧ, Ǥ and Ƶ, and letters of their own such as Æ, Þ and Ð (eth) are carved as they were typed, but give no letter. Control characters are dropped.
- A cell is two columns wide in the picture. If a glyph fills it, its lichen, water or scrubbing is drawn on a line beneath, and a glyph that's wider carries on in the next cell.

### Reading a line
- A line that begins with water, scrub, imagine, plan, find, look or help is that command, even if a question follows. One whose first word is goodbye or bye is a goodbye, whatever follows, as in "Bye-bye, lichen". `quit` and `exit` have to stand alone.
- A line that has a `?` anywhere, and would otherwise water, scrub, wait or quit, only gets a hint, even at the last visit or if it names no real patch. Only that character counts, and not ¿ or ？.
- A `water`, `scrub` or `imagine` line names its patches one by one, so "scrub A1-C1" leaves B1 alone. It may hold only A to Z in either case, 0 to 9, white space of any kind and `, . ; : ! ? -`. Any other character, even before the first word, counts as a mistyped patch, and the line gets only a hint.
- The cue words include the name of each subject that the narrator says the lichen speaks of. A question that touches several topics is about the weather first, then the town, then the lichen.
- `find` takes whatever would be carved as one cell that gives a letter, such as é, Ø, Ｒ or Ⓐ, as that plain letter. The rest, such as ß, Æ and Ŧ, get a hint.

### Chores and growth
- The lichen starts on 5 cells, and its own growth rises from 6 in the first decade to 21 in the last, whatever the plaque's size. If it's scrubbed away or fenced in, it starts again from a spore.
- A chore that's refused costs no daylight.
- The lichen tells of the last chore that it felt, in this visit or the one before, and is otherwise untended. It feels any watering, but not the scrubbing of bare stone.

### Replies and advice
- Spaces and punctuation in a reply cost nothing.
- Advice on a question about the lichen goes by my age at the next visit.
- The letters that would let it say more are the fewest that would let one clause of its next answer grow while the others stay as they are. If the plaque has none that would, there's no advice.
- The narrator says where the advised letters lie, or that the plaque has none or too few of one. There and in `find`, it first names every patch where the letter is already watered, and then up to six where it lies bare, and "elsewhere" for the rest. Each list is in reading order, and is left out if it's empty. Scrubbed stone counts as bare.

### Forecasts and plans
- A forecast is for my arrival at the next visit, after today's chores so far and the waterings in question. It goes by the full answer that the lichen would really have then, with its true keeping and size.
- If a forecast can't count the damp cells, it says so. A forecast of silence names no lacking letters.
- If `imagine` has no mistyped name, but a watering would be refused, it prints only the first refusal.
- Of plans that are as full and as short as each other, the earliest patches in reading order win, comparing the first, then the second, then the third.
- A plan about the lichen may water stone just to change its keeping or its size, even if that leaves more damp stone than it can cover.

### The end
- At the last visit, `imagine` and `plan` only say that there's no next visit, whatever follows the word. Waiting then ends the game with the lichen's goodbye, as quitting does at any time.
- The end of input ends the game with no goodbye. Nothing is saved between runs.
- Only a reply in words to a question, with or without a `?`, can be its first words, and not a grunt, a forecast or the goodbye. If it has never answered in words, the parting doesn't mention them.
- The first words are a reply of their own, so the goodbye uses up none of their letters. It may cover those letters on any cells.
