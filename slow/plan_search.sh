#!/bin/sh
# Searches for an inscription whose plan takes over two seconds, by changing letters at random and
# keeping each change that slows the plan. Run it from the project's top. It takes a number of
# changes to try for each year and topic, and a seed for them.
set -eu
changes=${1:-100}
draw=${2:-1}
stet build

play() {
  { echo "$1"; yes wait | head -n "$waits"; echo "plan $topic"; } | timeout 2 tmp/main --seed 1
}

# The lichen grows the same way on any 20 rows of solid letters. This gives an x for each cell that
# it will cover and an X for each of the rest, so that the two can be changed separately.
blank_plaque() {
  play "$(printf '%600s' '' | tr ' ' x)" | grep '│' | tail -n 20 | tr -cd xX
}

# Puts common letters under the lichen, and useless ones around it.
filled() {
  awk -v seed="$draw" '
    function pick(from) { return substr(from, 1 + int(rand() * length(from)), 1) }
    {
      srand(seed)
      for (at = 1; at <= 600; at++)
        printf "%s", pick(substr($0, at, 1) == "x" ? "aaabcddeeeefghhiikllmnnoooprrsstttuvwy" : "JQXZ")
    }'
}

# Turns some of one letter into another, and usually under the lichen.
changed() {
  awk -v seed="$draw" '
    function pick(from) { return substr(from, 1 + int(rand() * length(from)), 1) }
    {
      srand(seed)
      alphabet = rand() < 0.8 ? "abcdefghijklmnopqrstuvwxyz" : "ABCDEFGHIJKLMNOPQRSTUVWXYZ"
      do old = pick($0); while (!index(alphabet, old))
      new = pick(alphabet)
      share = rand() ^ 2
      for (at = 1; at <= 600; at++)
        printf "%s", substr($0, at, 1) == old && rand() < share ? new : substr($0, at, 1)
    }'
}

for waits in 8 6 4 2; do
  for topic in town weather itself; do
    trial=$(blank_plaque | filled)
    most_ms=-1
    for _ in $(seq "$changes"); do
      start=$(date +%s%N)
      play "$trial" | grep -q 'it would manage at least this much.' \
        || { echo "plan $topic was too slow after $waits waits, on: $trial"; exit 1; }
      ms=$((($(date +%s%N) - start) / 1000000))
      if [ "$ms" -gt "$most_ms" ]; then slowest=$trial most_ms=$ms; fi
      draw=$((draw + 1))
      trial=$(echo "$slowest" | changed)
    done

    echo "plan $topic took $most_ms ms at most after $waits waits"
  done
done
