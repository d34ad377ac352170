# Reviews

## 2027-01-09, at 986ffb4: no bug found

### What was tried
All of this was on the built program, with real sockets, unless it says otherwise.
- A random 17-minute night on the real clock: 40 ponds with noise, silences and switches, and six workers, two of them quiet. All 4,415 notices matched a model written separately for this review, in status, time, reading and trend.
- Odd numbers and text in the commands, the edges of their ranges, huge minutes, lines of 512 and 513 bytes, and some 30 odd token lists.
- Probes and workers that send and hang up without reading, a half-closed connection, half a line while cover lines are held back, and a ninth connection.
- A token of the wrong kind, an HTTP request, 3,000 strangers stopped in mid-line, a shutdown and a restart.
- Floods of six kinds of worker's command, which delayed another worker's `low` by 7 ms at most. Also 200 phones that stopped reading until their outboxes filled, and 500 ponds with 400 workers.
- Longer nights on the simulated clock, in tests that aren't committed. Items 1, 2 and 8 below come from those.

### For the owner to decide
Each of these follows the rules as README.md gives them, but could hurt someone. The worst is first. Ann has sent `subscribe north 3 25`, and the probe reads every minute.
1. **A new fall can be called `clear` until it's too late to drive over.** The probe reads 5.00 for 30 minutes, is silent for 15, and comes back with 3.35, 3.24, 3.13, 3.02 and 2.91. After `unknown`, Ann is told `clear north oxygen=3.35 age=0 trend=0.000 crossing=none`, and her next word is `low`, four minutes later. The old flat readings outvote the new ones. With no silence, a fall of 0.10 a minute from a steady 5.00 is first called `falling` 7 minutes before it reaches 3, though she asked for 25. Should a silence start the trend afresh, as a switch does? Should the window be shorter than 30 minutes?
2. **Frequent switches and `quiet` together hide a whole fall.** An aerator switches every two minutes, so there's never a trend, and the pond falls 0.05 a minute from 4.00. With `quiet 30`, Ann gets one `unsure` at 4.00, and then nothing until `low` 21 minutes later. Followers see `watched` until then. README.md says to watch the numbers while `unsure`, but `quiet` leaves them out. Any worker may report such switches. Should `unsure` be thinned?
3. **A phone that drops before its warning leaves no call.** Ann's connection ends while she's `unsure`, and the pond then reads 1.00. Followers are told `unwatched`, and never `waiting` or `unanswered`.
4. **Lowering a level can end a warning that's still due.** The pond reads 2.9 and then 3.1, so Ann is `easing`, and Bob is going. She types a level of 30 by mistake, and at once puts it back to 3. She's told `unsure`, and the call and Bob's trip end. Likewise, if her subscription is lost while the pond is at 2.5, `subscribe north 2 25` from her other device ends its call.
5. **A restart forgets a warning.** Ann is told `low` at 2.9, and the broker restarts. She subscribes again, the pond reads 3.1, and she's told `clear` after three minutes and not ten.
6. **One probe's flood can cost a slow phone another pond's warning.** Ann has stopped reading, north sends 100,000 low readings, and south then reads 1.00. She gets some 15,000 of north's and `bye too_slow`, and never south's. After 5,000 she does get south's, behind them all.
7. **Two probes that share a token hide a dead one.** One reads 2 and dies, and the other keeps reading 7. Ann is told `easing`, and never `unknown`.
8. **One worker's two connections can disagree.** Ann's tablet is also subscribed, with a lead time of 5. It's told `clear` by the reading that tells her phone `falling`. Rule 8 in NOTES.md says "I'm never told `clear`" after a warning, but it holds for each subscription, as README.md says.
9. **Many hang-ups at once hold up warnings briefly.** When 400 workers who subscribe to and follow 500 ponds all hung up, another worker's `low` took 2.3 seconds.
