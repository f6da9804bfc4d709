# Reviews

## 2027-01-07, at a01f672

**No bug found.**

### What I tried
- 3,520 random games through the built program, checked line by line against a separate model that takes only the phrasebook and the town's history from the source. That's 73,000 replies with their lacking letters and advice, 105,000 forecasts, the chores, the growth and the partings. Of 16,000 plans, 6,260 were compared with trying every watering. Nothing differed.
- Odd inscriptions: Unicode spaces, accents, styled letters, wide and right-to-left scripts, emoji, control characters, the picture's own marks, and words longer than a row.
- Odd input: mistyped and huge patch names, commands asked as questions, bad UTF-8, CR LF, input cut short, extreme seeds, and the game piped into itself.
- Speed: a search of about 460 games for a slow plan found none over 0.6 s. A whole life on a 1 MB inscription, with a plan at each visit, takes 3 s.
- I read the phrasebook, and found no wording that contradicts its full answer.

### For the owner to decide
NOTES.md or README.md allows each of these, but each could let a player down. "Enter" takes the usual inscription.

1. **Scrubbing can cost you the first words.** With `--seed 2`: Enter, `water E1 B3 D3`, `wait`, `weather`, `scrub B3`, `quit`. It strains, and doesn't say "rain. not cold." The ticket has it say them at every goodbye, and nothing warns you before you scrub. It happened in 90 of the 3,103 random games that had first words. This is NOTES.md's open question.
2. **Advice about the lichen can be wrong, since it leaves out the size.** With `--seed 30426`: Enter, `wait`, `wait`, `you` gives "a stain." and "In 1982 it could say more if it gained a K. K lies bare in B3." After `water B3`, `wait`, `you`, it has the K, and says "a stain." again. In the random games, about 8% of such advice named letters that wouldn't by themselves make the real answer fuller.
3. **That advice also supposes a watering, which the game never mentions.** With `--seed 28`: Enter, `water A1`, `wait`, `you` says that it "could say more" in 1972, but after `wait`, `you` it's silent. It's supposed even when no patch can be watered. With `--seed 1`: `ALONE`, `wait` three times, `you` gives "To answer this in 1992, it will need an H. The plaque has no H." In 1992 it answers "alone." as before.
4. **A plan doesn't say that it stopped at row 20.** With `--seed 1`, carve `1914 ` 120 times and then `rain`. `plan weather` says "No watering today is sure to help.", but `imagine C21 D21` forecasts "rain." Only README.md gives the limit.
5. **A question can still cost ten years.** `wait？`, with the full-width mark that a Chinese or Japanese keyboard types, passes a decade, which can't be undone.
6. **Invisible joiners are dropped from an inscription,** as control characters are. So a family emoji is carved as three separate people.
