#!/usr/bin/env python3
"""Lists and takes handicaps on very large nests, which should take a few seconds at most."""
import random
import resource

from program import nest_line, play


def time_on(nest, lines):
    """Returns what's printed, and the processor's seconds, which a busy machine adds little to."""
    before = resource.getrusage(resource.RUSAGE_CHILDREN)
    printed = play([nest_line(nest), *lines], seed=1, timeout=60)
    after = resource.getrusage(resource.RUSAGE_CHILDREN)
    return printed, after.ru_utime + after.ru_stime - before.ru_utime - before.ru_stime


largest = range(999_999_999_900, 1_000_000_000_000)
largest_offers = """
  1. Take out (999999999901): 192 of 2,001 first cracks will win.
  2. Take out (999999999903): 192 of 1,999 first cracks will win.
  3. Take out (999999999905): 352 of 1,999 first cracks will win.
  4. Take out (999999999906): 192 of 1,999 first cracks will win.
  5. Take out (999999999907): 192 of 2,001 first cracks will win.
  6. Take out (999999999911): 351 of 1,995 first cracks will win.
  7. Take out (999999999914): 192 of 1,999 first cracks will win.
  8. Take out (999999999915): 192 of 1,995 first cracks will win.
  9. Take out (999999999916): 352 of 1,991 first cracks will win.
  10. Take out (999999999917): 192 of 1,999 first cracks will win.
  11. Take out (999999999919): 192 of 1,987 first cracks will win.
  12. Take out (999999999920): 298 of 1,993 first cracks will win.
  13. Take out (999999999923): 192 of 2,001 first cracks will win.
  14. Take out (999999999924): 352 of 1,997 first cracks will win.
  15. Take out (999999999925): 298 of 1,991 first cracks will win.
  16. Take out (999999999926): 192 of 1,999 first cracks will win.
  17. Take out (999999999927): 192 of 2,000 first cracks will win.
  18. Take out (999999999929): 192 of 2,001 first cracks will win.
  19. Take out (999999999931): 298 of 1,995 first cracks will win.
  20. Take out (999999999932): 298 of 1,997 first cracks will win.
  21. Take out (999999999935): 352 of 1,999 first cracks will win.
  22. Take out (999999999938): 192 of 1,999 first cracks will win.
  23. Take out (999999999942): 352 of 1,995 first cracks will win.
  24. Take out (999999999943): 192 of 1,999 first cracks will win.
  25. Take out (999999999945): 352 of 1,987 first cracks will win.
  26. Take out (999999999946): 298 of 1,999 first cracks will win.
  27. Take out (999999999947): 192 of 1,997 first cracks will win.
  28. Take out (999999999948): 352 of 1,991 first cracks will win.
  29. Take out (999999999951): 192 of 1,995 first cracks will win.
  30. Take out (999999999955): 191 of 1,987 first cracks will win.
  31. Take out (999999999958): 192 of 2,001 first cracks will win.
  32. Take out (999999999962): 192 of 1,999 first cracks will win.
  33. Take out (999999999963): 192 of 1,997 first cracks will win.
  34. Take out (999999999967): 192 of 2,001 first cracks will win.
  35. Take out (999999999969): 192 of 2,001 first cracks will win.
  36. Take out (999999999970): 352 of 1,995 first cracks will win.
  37. Take out (999999999973): 192 of 1,995 first cracks will win.
  38. Take out (999999999974): 192 of 1,995 first cracks will win.
  39. Take out (999999999975): 298 of 1,979 first cracks will win.
  40. Take out (999999999977): 192 of 1,999 first cracks will win.
  41. Take out (999999999982): 352 of 1,995 first cracks will win.
  42. Take out (999999999985): 298 of 1,987 first cracks will win.
  43. Take out (999999999987): 192 of 1,995 first cracks will win.
  44. Take out (999999999991): 192 of 1,999 first cracks will win.
  45. Take out (999999999993): 192 of 1,995 first cracks will win.
  46. Take out (999999999994): 192 of 1,999 first cracks will win.
  47. Take out (999999999995): 192 of 1,995 first cracks will win.
  48. Take out (999999999997): 192 of 2,001 first cracks will win.
  49. Take out (999999999998): 192 of 1,999 first cracks will win.
  50. Put in (12): 352 of 2,004 first cracks will win.
  51. Put in (30): 298 of 2,005 first cracks will win.
To start a game with one, type its number after handicap, like handicap 1.
"""

crowded = range(2, 5002)

for nest, line, expected in [
    (largest, "handicap", largest_offers),
    (largest, "handicap 3", "\nTake out (999999999905): 352 of 1,999 first cracks will win.\n"),
    (crowded, "handicap", "\n  2202. Put in (30): 4425 of 16,724 first cracks will win.\nTo start"),
    (crowded, "handicap 2", "\nTake out (16): 4309 of 16,722 first cracks will win.\n"),
]:
    printed, seconds = time_on(nest, [line])
    assert expected in printed, (nest, line)
    assert seconds < 8, f"{line} took {seconds:.1f} s on {nest}"

# From a crowd of twins to a few huge eggs, a handicap costs about as much as a hint. Going over the
# whole nest again for each egg would cost far more, in time or in memory.
rng = random.Random(1)
for count, digits in [(50_000, 3), (20_000, 5), (3000, 7), (500, 9), (50, 12)]:
    nest = [rng.randrange(2, 10**digits) for _ in range(count)]
    _, hint_seconds = time_on(nest, ["hint"])
    for lines in [["handicap 1"], ["handicap", "handicap 1", "handicap 2", "again"]]:
        _, seconds = time_on(nest, lines)
        assert seconds < 4 * hint_seconds + 2, (
            f"{lines} took {seconds:.1f} s and hint {hint_seconds:.1f} s, on {count} eggs"
        )

peak_kilobytes = resource.getrusage(resource.RUSAGE_CHILDREN).ru_maxrss
assert peak_kilobytes < 200_000, peak_kilobytes
