#!/usr/bin/env python3
"""Compares ensemble with its slow model, on random studies."""
import random

from drawing import random_listing, random_study, with_copies
from ensemble_model import NOBODY, expected_ensemble
from runner import compare, prefer_options, try_seeds

OUTCOMES = ["0", "1", "empty", "bad name", "undeclared", "suspect", "left out", "overlap", NOBODY]
REASONS = ["isn't listed", "changes grid", "has no days", "has mixed stamps", "lacks"]


def try_seed(seed):
    """Returns what kinds of thing its runs showed."""
    rng = random.Random(seed)
    plain, needs = random_study(rng)
    needs_path = f"needs-{seed}.csv"
    with open(needs_path, "w") as file:
        file.write("experiment,table,variable,from,to\n" + "".join(",".join(need) + "\n" for need in needs))

    limit = rng.choice([None, 1, 2])
    arguments = ["ensemble", "--needs", needs_path, *(["--members", str(limit)] if limit else [])]
    expected = expected_ensemble(plain, needs, limit)
    shown = compare(arguments, random_listing(rng, plain), expected)
    shown |= {words for words in REASONS if any(words in line for line in expected[2])}

    ranked = with_copies(rng, plain)
    expected = expected_ensemble(ranked, needs, limit)
    compare([*arguments, *prefer_options(ranked)], random_listing(rng, ranked), expected)
    if any(f",{prefix}" in line for line in expected[1] for prefix in ranked.prefixes):
        shown.add("preferred rows")
    return shown


def main():
    reached = try_seeds(try_seed, 150)

    # A change to how studies are drawn mustn't stop any outcome from being compared.
    for shown in [f"ensemble {outcome}" for outcome in OUTCOMES] + REASONS + ["preferred rows"]:
        assert reached[shown] >= 3, shown


if __name__ == "__main__":
    main()
