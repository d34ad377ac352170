# Notes

## Open questions about the spec
- **Should `quiet` thin out `easing` after `easing` while there's no trend?** For now it does, since the owner exempted only `unsure`. But the numbers are all that a worker has then too: if switches keep a pond from having a trend after a warning, a quiet worker stays `easing` and can miss a second fall until it's `low`.

## Rules that must always hold
1. If a reading is below my level, I get it at once, whatever the trend says, and however quiet I am.
2. I'm warned as soon as the projected crossing is within my lead time, and not before.
3. At the same level, someone with a longer drive never gets their first warning after I do.
4. If a probe is silent, I'm told that the pond is unknown, and never that it's fine.
5. The trend is the median of the pairwise slopes, and no reading from before an aerator switched counts toward it. After a silence, it's the lower of that and the same median for just the readings since, once those span three minutes.
6. I'm never given the all-clear while the pond is low, or due to be within my lead time.
7. Nobody else's slow phone or bad input delays my warnings, and only a pond's own probe can publish its readings. The exception is a flood, since a probe's pace isn't limited: thousands of readings at once hold up other ponds' warnings on a slow phone, and past 10,000 waiting notices that phone is dropped as `too_slow` and misses what follows.
8. After a warning, I'm never told `clear` until the pond has given ten minutes of good readings, with no warning or `unknown` among them. A new subscription inherits my warnings for the pond from all my subscriptions, lost or connected, whatever the levels, and the least progress counts. So unless I unsubscribe, my warning needs its ten good minutes, however I change my subscription.
9. I'm never told `clear`, or left with it as my last word, while the pond has no trend.
10. If a pond is low, falling or unknown for anyone, its call is five minutes old, and nobody is going or there, every follower is told `unanswered`.
11. Losing my connection never ends my warning or my trip, or brings my all-clear sooner.
12. Nobody's trips or following ever change, hold back or cost me a notice. Trips, at however many ponds, never pile up ahead of my warning, beyond the 16 KB or so that's already on its way.
13. Being quiet never hides or delays a change in my status, or a reading while I'm `unsure`.
14. Being quiet never brings my all-clear sooner or later.
15. My being quiet changes nothing that any other connection is sent.
16. After a silence, I'm never told `clear` until the readings since span three minutes, and I'm never warned later than the usual trend alone would warn me.

## Other rules that a user would notice
- A reading is timed when it arrives. A probe that has been offline should send its current reading, and not a backlog.
- A reading that comes within 30 seconds of the last one that the trend took is left out of the trend. It's still forwarded, and the crossing is still projected from it.
- The crossing is projected from the latest reading, at the trend's rate. So one low reading in a falling pond can bring a warning early, and one high one can hold it back until the next.
- A reading that equals the level isn't below it. If the trend is falling, its crossing is now.
- The trend is rounded down to 0.001 mg/L an hour, which errs toward an early warning.
- The first report of an aerator counts as a switch. One that repeats the aerator's last reported state doesn't, so report "off" as well as "on".
- Any worker may subscribe to any pond, and report any aerator.
- Only a valid reading shows that a probe is alive. An aerator report or a fault code doesn't, and closing the connection doesn't make the pond unknown any sooner.
- A gap that's over the silence limit is a silence even if it ends before the next check, so that nobody was told `unknown`.
- A probe whose every gap is over the silence limit never brings `clear`.
- Nothing is projected for an unknown pond. A warning that stood before the silence still needs its all-clear after it.
- A worker's reply comes after the notices that were already waiting, and before any that the command causes.
- Once a shutdown has begun, a reading is answered `bye shutdown` and not `ok`, and isn't forwarded. The probe should send its current reading when the broker is back.
- Whether a subscription is alarmed goes by its latest notice. Trips, following, unsubscribing and hanging up don't judge the pond afresh, so what time alone brings waits for the next check.
- A connection that the broker ends, as `too_slow` or `replaced` or for any other reason, leaves lost subscriptions just as one that drops does.
- In choosing which connection to replace, a line counts from when the broker reads it. It reads none from a connection whose output is stuck.
- Unsubscribing ends the worker's lost subscriptions to the pond, but not one on another connection that's still open. If that connection then ends, its subscription may be lost in turn.
- A cover line's `eta` is the time that was left when the line was caused, however long it then waits for a slow follower.
- A repeat that `quiet` leaves out doesn't count toward `too_slow`.
- `quiet` doesn't take back the notices that are already waiting, which come before its `ok`.
