#!/bin/sh
# Runs the built program, $PROGRAM, through pipes, as a player would.
set -eu

# A player who answers each prompt as it comes, and always takes the hint.
mkfifo moves
"$PROGRAM" --seed 1 < moves | tee transcript | while IFS= read -r line; do
  case $line in
    'Red to play.') [ -n "${move:-}" ] && echo "$move" || echo hint; move= ;;
    'Try '*) move=${line#Try }; move=${move%.} ;;
    *'next for round 2.') echo next ;;
    *'quit to leave.') echo quit ;;
  esac
done > moves
[ "$(grep -c '^Red plays' transcript)" = 6 ]
[ "$(grep -c '^Blue plays' transcript)" = 6 ]
grep -Eq 'wins the duel|is a draw' transcript

# The largest triangle, on the largest clock, with the deepest search.
echo next | "$PROGRAM" --width 9 --hours 97 --red hard --blue easy --seed 1 > largest
grep -Eq 'wins the duel|is a draw' largest

# A review of the largest triangle takes under ten seconds. This was the slowest of 600 random duels.
round='e3 63\nf1 33\ne2 15\na9 15\na6 56\nb6 48\nh2 58\nb8 63\ne4 33\n'
printf "${round}next\n${round}review\n" > duel
started=$(date +%s)
"$PROGRAM" --width 9 --hours 97 --blue human --seed 95 < duel > reviewed
[ $(($(date +%s) - started)) -lt 10 ]
[ "$(grep -Ec 'Best\.$|Better by' reviewed)" = 8 ]

# Changing that duel's first move plays all 18 again, and draws round 1. Changing it back, as the
# reply offers, gives the same review.
printf "${round}next\n${round}change 1 a1 63\nchange 1 e3 63\nreview\n" > duel
"$PROGRAM" --width 9 --hours 97 --blue human --seed 95 < duel > changed
[ "$(grep -c '^Move 1 is now' changed)" = 2 ]
[ "$(grep -c '^Round 1 now ends like this:$' changed)" = 2 ]
grep -Fqx '  To put it back, type `change 1 e3 63`, not `undo`.' changed
[ "$(sed -n '/^Round 1$/,$p' changed)" = "$(sed -n '/^Round 1$/,$p' reviewed)" ]

# Bytes that aren't text, and a very long line.
{ printf '\377\376\n'; head -c 10000000 /dev/zero | tr '\0' a; printf '\nquit\n'; } | "$PROGRAM" > odd
[ "$(grep -c '^Type a move' odd)" = 2 ]

# Input that can't be read, and output that can't be written, each exit with 1.
status=0
"$PROGRAM" < . > /dev/null 2> complaint || status=$?
[ "$status" = 1 ]
grep -q '^bricks: ' complaint
if [ -c /dev/full ]; then
  for option in --seed=1 --help; do
    status=0
    "$PROGRAM" "$option" < /dev/null > /dev/full 2> complaint || status=$?
    [ "$status" = 1 ]
    grep -q '^bricks: ' complaint
  done
fi
