#!/bin/sh
# Plays the built program, $PROGRAM.
set -eu

expect_text() {
  grep -qF -- "$1" out || { echo "expected '$1', but got: $(tail -n 40 out)"; exit 1; }
}

whole_life() {
  for _ in 1 2 3 4 5 6 7 8 9 10; do
    printf 'weather\ntown\nhow are you?\nfind e\nwater c1\nscrub a1\nwait\n'
  done
}

# A seed repeats a game.
{ echo; whole_life; } > in
"$PROGRAM" --seed 7 < in > out
expect_text 'her water bottle.'
"$PROGRAM" --seed 7 < in | cmp - out

# An inscription has no limit, so try one of about a megabyte.
{ yes 'In memory of all of them.' | head -n 40000 | tr '\n' ' '; echo; whole_life; } > in
"$PROGRAM" < in > out
expect_text 'her water bottle.'

{ head -n 1 in; yes wait | head -n 9; printf 'weather\nwait\n'; } | "$PROGRAM" --seed 1 > out
expect_text 'Then it says again the first words that it ever said to you, in 2042.'

{ head -n 1 in; printf 'imagine a1 b30000\nplan you\n'; } | "$PROGRAM" --seed 1 > out
[ "$(grep -c 'In 1962 it would manage' out)" -eq 2 ]

# The largest plan. slow/plan_speed.sh times it.
{ yes wealthymindsprovebuckfights | tr -d '\n' | head -c 600; printf '\nwait\nwait\nplan town\n'; } > in
"$PROGRAM" --seed 1 < in > out
expect_text '    The town: "'

printf 'Rest \377\r\n\376\r\nquit\r\n' | "$PROGRAM" > out
expect_text 'You say goodbye.'

"$PROGRAM" --help > out
expect_text '--seed'
