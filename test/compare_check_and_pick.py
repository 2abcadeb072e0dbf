#!/usr/bin/env python3
"""Compares check and pick with their slow model, on random archives."""
import random

from drawing import random_archive, random_listing, random_period, with_copies
from model import Archive, expected_check, expected_pick
from runner import compare, prefer_options, try_seeds


def missing_rows(lines):
    return [line for line in lines if ",missing," in line]


def try_seed(seed):
    """Returns what kinds of thing its runs showed."""
    rng = random.Random(seed)
    plain = random_archive(rng)
    listing = random_listing(rng, plain)
    first, last = random_period(rng, plain.era)
    pick = ["pick", "--from", first, "--to", last]
    shown = compare(["check"], listing, expected_check(plain))
    shown |= compare(pick, listing, expected_pick(plain, first, last))

    ranked = with_copies(rng, plain)
    listing = random_listing(rng, ranked)
    expected = expected_pick(ranked, first, last)
    compare(["check", *prefer_options(ranked)], listing, expected_check(ranked))
    compare([*pick, *prefer_options(ranked)], listing, expected)

    # The prefixes may change what's read, but never what's missing.
    unranked = expected_pick(Archive(ranked.era, ranked.files_of, ranked.bad_names), first, last)
    assert missing_rows(expected[1]) == missing_rows(unranked[1])
    if expected[1] != unranked[1]:
        shown.add("other rows")
    return shown


def main():
    reached = try_seeds(try_seed, 100)

    # A change to how archives are drawn mustn't stop any outcome from being compared.
    in_both = ["0", "1", "empty", "bad name", "undeclared", "suspect", "left out", "overlap", "mixed stamps"]
    for command, others in {"check": ["gap", "replaced"], "pick": ["missing", "no days"]}.items():
        for shown in in_both + others:
            assert reached[f"{command} {shown}"] >= 3, (command, shown)
    assert reached["other rows"] >= 20


if __name__ == "__main__":
    main()
