#!/bin/sh
# Checks that a plan over 20 rows takes two seconds at most. Run it from the project's top. It makes
# its own build, since the scripts in test/ may be given an unoptimized one that's 30 times slower.
set -eu
stet build

# These 20 rows are solid letters, a few of them scarce.
inscription=$(tr -d '\n' <<END
pmuktmemfeogknyclhmmwsmabpbodcsclvcterytvvsivvdsomdvgifawsomcthowtkbsmkufkvtkdfwbiksnuosysyapdwsfsol
nmolcaneufrskfistcpegptkmsdmsubeaaudtempseimmluommliebfbwnaidiedwartuieiptapntmatssctwkwpvleogmmshhs
bmkktsmsesboualvbwyckbgtpwivmetvliilmmupumwipyettndmtsrnwlfwioepinvwfkfmmlpmmyfyuwmkrdwkkwtfuafffcbm
mtslpcwipkutmshcfeskoeoimwfvebkltvttcetytfktsiekaocmnumedemmkmmdbabvsurfohimkemactsmmgntsbskrphvwcsl
dwoitpytmkogulpktswsvlekcmeemvpyntfemwenipmpkpwfrdfnlsepmnoeowoyiffembwyeitssspewwaettwymogdynhkleto
tyoimehswrdgnvrdcctweptmimvmdesbemlslmcusopgsecdsisooadfdtunfmtlulewsvemwdpmngnlussncueerowebhtrssiw
END
)

decades() {
  printf 'water %s\nwait\n' 'C15 F18 F19' 'A8 D7 A18' 'E1 C16 A11' 'A20 D20 D15' 'A4 F6 C13' B1 B2 B3 \
    | head -n $(($1 * 2))
}

for waits in 0 1 2 3 4 5 6 7 8; do
  for topic in weather town itself; do
    { echo "$inscription"; decades "$waits"; echo "plan $topic"; } \
      | timeout 2 tmp/main --seed 1341 \
      | grep -q 'it would manage at least this much.' \
      || { echo "plan $topic was too slow after $waits waits"; exit 1; }
  done
done

# Here the lichen covers plenty of letters, and no watering adds one that it can use.
{ printf %s aaaaaaaaaaaxbxxxxxxxxxxxxxxxxxcccdddxdeeeeexxxxxxxxxxxxxxxxxeeeffghhhhhxxxxxxxxxxxxxxxxxxx \
    hhhhhhhhhhhxxxxxxxxxxxxxxxxxxxhixkklllllnxxxxxxxxxxxxxxxxxxxnooooppppxprxxxxxxxxxxxxxxxxxx \
    rrsssssssxtxxxxxxxxxxxxxxxxxxxttttxuvxxxxxxxxxxxxxxxxxxxxxxxvwwwwxwxxxxxxxxxxxxxxxxxxxxxxx \
    wwxwxxyxxxxxxxxxxxxxxxxxxxxxxxxyxyyyy
  printf '%293s\n' '' | tr ' ' x; yes wait | head -n 8; echo 'plan town'
} | timeout 2 tmp/main --seed 2 \
  | grep -qF 'The town: "leafy. folk take root here now. the dead sleep at last."' \
  || { echo "plan town was too slow, or wrong, with no useful letter to water"; exit 1; }

# The two seconds are promised for an inscription of up to 10 MB. This one has the first 20 rows
# from above, and then a row for every 13 bytes, since Ⅷ is carved as four letters. Carving it takes
# a while, so the plan is only asked for, and timed, once the visit has been printed.
folder=$(mktemp -d)
trap 'rm -r "$folder"' EXIT
mkfifo "$folder/go"
{ printf '%s ' "$inscription"; yes ⅧⅧⅧⅧ | head -n 769184 | tr '\n' ' '; echo
  decades 8; echo 'find 1'; cat "$folder/go"
} | tmp/main --seed 1341 | {
  grep -q 'Name one letter'
  echo 'plan town' > "$folder/go"
  timeout 2 grep -q 'it would manage at least this much.'
} || { echo "plan town was too slow on 10 MB"; exit 1; }
