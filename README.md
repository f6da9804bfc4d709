# The Lichen Learns to Talk

A lichen is growing on the memorial plaque of an iron mill. It can speak, but only with the letters it has covered, each once per reply. You write the inscription, and visit once a decade from 1952 to 2042 while the town's air clears. With some tending, it gets from

    "reek."

through `"dirt. gale. ice."` to

    "the air is so pure i dine on it. the sun is reading me one letter at a
    time. it is not hot, not cold."

## Playing

    stet build
    tmp/main             # or tmp/main --seed 1, for a game that repeats

Type an inscription on one line, or press Enter for the usual one. Then:

| Type | To |
|-|-|
| `How is the weather?`, `town`, `How are you?` | ask about the weather, the town or the lichen |
| `water B2` | make it grow a little faster, and on that patch first |
| `scrub B2 C2` | clear patches and keep it off them for a decade. What you scrub off grows back elsewhere |
| `find S` | see where a letter lies bare |
| `wait` | come back in ten years |
| `look`, `help`, `quit` | see the plaque, read the rules, say goodbye |

Each visit has daylight to water or scrub three patches. After a reply, the narrator says which letters would let the lichen say more.

## What's proved

- No reply uses a letter more often than the lichen covers it.
- A full answer is three facts on three different subjects. Every reply in words is made of whole phrasebook wordings of those facts, and a grunt is one of those for the first fact's feeling. That the English wordings mean what their facts do is only tested, against a list of telltale words.
- Given its letters, no choice of wordings that it could spell is fuller than the one it gives. The measure of fullness is only tested.
- Given its letters, it's silent only when it can spell neither a wording nor a grunt, and the letters it then lacks are exactly those missing from one of them.
- Tending and waiting never change the inscription, and the lichen loses only what you scrub.
- In a decade it stays off what you scrubbed, and takes no dry stone until it has all that you watered.

Only tested: carving the inscription, how much the lichen grows and how it creeps, the narrator's advice, reading commands, and printing the plaque and the replies. Indexes and arithmetic that aren't proved safe are checked at run time.
