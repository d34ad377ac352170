# Notes

## Rules that must always hold
1. If a reading is below my level, I get it at once, whatever the trend says.
2. I'm warned as soon as the projected crossing is within my lead time, and not before.
3. At the same level, someone with a longer drive never gets their first warning after I do.
4. If a probe is silent, I'm told that the pond is unknown, and never that it's fine.
5. The trend is the median of the pairwise slopes, and no reading from before an aerator switched counts toward it. After a silence, it's the lower of that and the same median for just the readings since, once those span three minutes. So I'm never warned later than the usual trend alone would warn me.
6. I'm never told `clear`, or left with it as my last word, while the pond is low, is due to be within my lead time, or has no fresh trend. After a silence, it has none until the readings since span three minutes.
7. After a warning, a subscription is never told `clear` until the pond has given it ten minutes of good readings, with no warning or `unknown` among them. This holds for each subscription, so my two connections can disagree. A new subscription inherits my warnings for the pond from all my others, lost or connected, whatever the levels, and the least progress counts. So unless I unsubscribe, changing my subscription never brings its all-clear sooner.
8. Losing my connection never ends my warning or my trip, or brings my all-clear sooner.
9. If a pond is low, falling or unknown for anyone, its call is five minutes old, and nobody is going or there, every follower is told `unanswered`.
10. Nobody else's slow phone or bad input, and nobody's trips or following, ever changes, holds back or costs me a notice. Trips, at however many ponds, put no more ahead of my warning than the 16 KB or so that's already on its way. The one exception is a probe's flood of readings, which README.md describes.
11. Being quiet never hides or delays a change in my status, or a reading while I'm `low` or `unsure`. It never moves my all-clear, or changes what any other connection is sent.
12. Only a pond's own probe can publish its readings.

## Other rules that a user would notice
- A reading that comes within 30 seconds of the last one that the trend took is left out of the trend. It's still forwarded, and the crossing is still projected from it.
- One low reading in a falling pond can bring a warning early, since the crossing is projected from it at the trend's rate.
- A reading that equals the level isn't below it. If the trend is falling, its crossing is now.
- The trend is rounded down to 0.001 mg/L an hour, which errs toward an early warning.
- The first report of an aerator counts as a switch. One that repeats the aerator's last reported state doesn't, so report "off" as well as "on".
- Any worker may subscribe to any pond, and report any aerator.
- Only a valid reading shows that a probe is alive. An aerator report or a fault code doesn't, and closing the connection doesn't make the pond unknown any sooner.
- A gap that's over the silence limit is a silence even if it ends before the next check, so that nobody was told `unknown`. A probe whose every gap is that long never brings `clear`.
- Nothing is projected for an unknown pond.
- A worker's reply comes after the notices that were already waiting, and before any that the command causes.
- Once a shutdown has begun, a reading is answered `bye shutdown` and not `ok`, and isn't forwarded. The probe should send its current reading when the broker is back.
- Whether a subscription is alarmed goes by its latest notice. Trips, following, unsubscribing and hanging up don't judge the pond afresh, so what time alone brings waits for the next check.
- Unsubscribing doesn't end the worker's subscription on another connection that's still open. If that connection then ends, its subscription may be lost in turn.
- In choosing which connection to replace, a line counts from when the broker reads it. It reads none from a connection whose output is stuck.
- A cover line's `eta` is the time that was left when the line was caused, however long it then waits for a slow follower.
- A repeat that `quiet` leaves out doesn't count toward `too_slow`.
