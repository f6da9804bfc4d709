# Reviews

## 2027-01-07, at a01f672

**No bug found.**

### What I tried
- 3,520 random games through the built program, checked line by line against a separate model that takes only the phrasebook and the town's history from the source. That's 73,000 replies with their lacking letters and advice, 105,000 forecasts, the chores, the growth and the partings. Of 16,000 plans, 6,260 were compared with trying every watering. Nothing differed.
- Odd inscriptions: Unicode spaces, accents, styled letters, wide and right-to-left scripts, emoji, control characters, the picture's own marks, and words longer than a row.
- Odd input: mistyped and huge patch names, commands asked as questions, bad UTF-8, CR LF, input cut short, extreme seeds, and the game piped into itself.
- Speed: a search of about 460 games for a slow plan found none over 0.6 s. A whole life on a 1 MB inscription, with a plan at each visit, takes 3 s.
- I read the phrasebook, and found no wording that contradicts its full answer.

### For the owner to decide
NOTES.md or README.md allows each of these, but each could let a player down. "Enter" takes the usual inscription.

1. **Scrubbing can cost you the first words.** With `--seed 2`: Enter, `water E1 B3 D3`, `wait`, `weather`, `scrub B3`, `quit`. It strains, and doesn't say "rain. not cold." The ticket has it say them at every goodbye, and nothing warns you before you scrub. It happened in 90 of the 3,103 random games that had first words. This is NOTES.md's open question.
2. **Advice about the lichen can be wrong, since it leaves out the size.** With `--seed 30426`: Enter, `wait`, `wait`, `you` gives "a stain." and "In 1982 it could say more if it gained a K. K lies bare in B3." After `water B3`, `wait`, `you`, it has the K, and says "a stain." again. In the random games, about 8% of such advice named letters that wouldn't by themselves make the real answer fuller.
3. **That advice also supposes a watering, which the game never mentions.** With `--seed 28`: Enter, `water A1`, `wait`, `you` says that it "could say more" in 1972, but after `wait`, `you` it's silent. It's supposed even when no patch can be watered. With `--seed 1`: `ALONE`, `wait` three times, `you` gives "To answer this in 1992, it will need an H. The plaque has no H." In 1992 it answers "alone." as before.
4. **A plan doesn't say that it stopped at row 20.** With `--seed 1`, carve `1914 ` 120 times and then `rain`. `plan weather` says "No watering today is sure to help.", but `imagine C21 D21` forecasts "rain." Only README.md gives the limit.
5. **A question can still cost ten years.** `wait？`, with the full-width mark that a Chinese or Japanese keyboard types, passes a decade, which can't be undone.
6. **Invisible joiners are dropped from an inscription,** as control characters are. So a family emoji is carved as three separate people.

## 2027-01-07, at 562de4c

**One bug found.** It's a minor one, which I could only reach with an inscription made for it.

### Bug: a plan can take three times its two seconds
After `stet build`, this carves 20 full rows, waits until 2032 and plans for the town:

    { printf %s aaaaaaaaaaaxbxxxxxxxxxxxxxxxxxcccdddxdeeeeexxxxxxxxxxxxxxxxxeeeffghhhhhxxxxxxxxxxxxxxxxxxx \
        hhhhhhhhhhhxxxxxxxxxxxxxxxxxxxhixkklllllnxxxxxxxxxxxxxxxxxxxnooooppppxprxxxxxxxxxxxxxxxxxx \
        rrsssssssxtxxxxxxxxxxxxxxxxxxxttttxuvxxxxxxxxxxxxxxxxxxxxxxxvwwwwxwxxxxxxxxxxxxxxxxxxxxxxx \
        wwxwxxyxxxxxxxxxxxxxxxxxxxxxxxxyxyyyy
      printf '%293s\n' | tr ' ' x; yes wait | head -n 8; echo 'plan town'
    } | tmp/main --seed 2

- **The right answer** is a plan within two seconds. README.md says that it "takes two seconds at most", whatever the inscription, and so did the ticket that added `plan`.
- **The program** takes 6.6 s to say "No watering today is sure to help.", and a release build takes about 6 s. With `plan weather` as the last line, the whole game takes 0.1 s. slow/plan_speed.sh passes on the same machine, with all 27 of its games in about 4 s.

### What I tried
- Speed, by searching for the covered letters that make a plan slowest, and carving them where the lichen will grow. That found the bug. Of 6,000 long inscriptions of English words, names and dates, none took over 0.5 s for `plan town` in 2032.
- The 22 cases in examples.jsonl and ticket.jsonl, which all match byte for byte.
- 1,500 random games against a build from before the first words (89c8a51). Only the parting's new lines differ, and each repeat matches the first answer as it was printed, and its year.
- A real terminal, with Ctrl-C and Ctrl-D, and a pipe that's fed a line at a time. Also a full output device, input that's closed or a folder, and bad options.
- A 2 MB word, 100,000 accents on one letter, an 8 MB question, and commands that are nearly right.

### For the owner to decide
The six points above still stand. These are new, and "Enter" again takes the usual inscription.

1. **A typing slip can scrub a patch that you didn't name.** Whatever isn't a letter or a digit from 0 to 9 just separates names. With `--seed 2`: Enter, then `scrub E1@` or `scrub E1２` (a full-width 2) scrubs the lichen off E1, while `scrub E12` gets a hint. Typing `scrub B2`, the left arrow and `3` scrubs both B2 and D3, since that key sends an escape and `[D`. NOTES.md says that one mistyped patch cancels its whole line, but not what counts as mistyped.
2. **`next` passes a decade,** as does `Next!`. Neither the help, README.md nor NOTES.md mentions it, and it can't be undone.
3. **The narrator says that a letter "lies bare" where you've just watered or scrubbed.** With `--seed 7`: Enter, `water B1`, `weather` still gives "it will need a G. G lies bare in B1, C4, D5 and F6.", though that G is now sure to be covered. You may spend a chore on a second one.
4. **"Goodbye, lichen" isn't a goodbye.** It gets "You ask how it is.", as does "Goodbye, and thank you". That follows from the cue words, but the last visit tells you to say "goodbye".
5. **A few letters surprise.** `1º de Maio` is carved `1O DE MAIO`, which reads as a ten. `ß` gives two S's but `ẞ` gives none, and `find É` only gets a hint, though É counts as E.
