#!/usr/bin/env python3
"""Proposes violins from attics of 20,000 and 80,000 pieces, with five small knots in each."""
from harness import call, refill_attic, serving

with serving():
    refill_attic(20_000, knots=5)
    replies = [call("/patterns/1/proposals") for _ in range(20)]
    assert len(replies[0]["sets"]) == 3 and all(reply == replies[0] for reply in replies)

    refill_attic(80_000, knots=5)
    assert len(call("/patterns/1/proposals")["sets"]) == 3
