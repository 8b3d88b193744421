#!/bin/sh
# A program can prove its own claims from the package's. That repeats the proofs of the calls that
# it makes, without those saved here. Between them, these three programs ask every question.
. test/helpers/user.sh

# Proves the source on standard input. The argument says what it claims.
prove_program() {
  echo "Proving that $1"
  cat > src/main.stet
  stet prove --thorough
}

prove_program "linked keys are together, and the sizes and counts agree with the lists" <<'STET'
import local/thresholds { Groups }

type Score = (Int, F64)

fn merge(edit groups: Groups<Text, Score>, a: Text, b: Text, score: Score) -> Bool {
  claim never panics except ["deep recursion"]
  claim terminates
  claim if score == score { succeeds and result }

  groups.add(a)
  _ = groups.link(a, b, score)
  groups.are_together(a, b, score)
    and groups.meeting(a, b) is not :apart
    and groups.growth(a) is not none
    and groups.group(a, score)?.size == groups.group_size(a, score)
    and groups.all_groups(score).size == groups.group_count(score)
    and groups.cutoff(groups.key_count()) is :below_every_link
}

fn main() {
  var groups = Groups<Text, Score>.new()
  Console.print("{merge(edit groups, "a", "b", (1, 2.0))}")
}
STET

prove_program "a least size of 1 leaves no strays" <<'STET'
import local/thresholds { Groups }

type Score = (Int, F64)

fn has_no_strays(groups: Groups<Text, Score>, key: Text, score: Score) -> Bool {
  claim never panics except ["deep recursion"]
  claim terminates
  claim if score == score { succeeds and result }

  _ = (groups.large_groups(score, 1), groups.profile(1), groups.stretches(1, 1))
  groups.totals(score, 1).keys <= groups.key_count()
    and not groups.strays(score, 1).has(key)
    and groups.large_from(key, 1) is :always | :unknown_key
}

fn main() {
  var groups = Groups<Text, Score>.new()
  _ = groups.link("a", "b", (1, 2.0))
  Console.print("{has_no_strays(groups, "a", (1, 2.0))}")
}
STET

prove_program "the key that was added first is the one to keep" <<'STET'
import local/thresholds { Groups }

type Score = (Int, F64)

fn keeps_the_older(older: Text, newer: Text, score: Score) -> Bool {
  claim never panics except ["deep recursion"]
  claim terminates
  claim if score == score { succeeds and result }

  var groups = Groups<Text, Score>.new()
  groups.add(older)
  groups.add(newer)
  _ = groups.link(newer, older, score)
  groups.original(newer, score) == older
}

fn main() { Console.print("{keeps_the_older("b", "a", (1, 2.0))}") }
STET
