# Reviews

## 2027-01-09, at 32ee057: one bug

### Bug: one worker's trips hold back another's `low` for minutes
It takes a large farm, a follower on a slow link, and a burst of trips over many ponds. It was seen on the built program, with real sockets.

**Input.** Start with `--silence 30m`, the ponds `pond-0` to `pond-499` and `south`, and the workers ann, bob and cat.
1. Ann subscribes to the 500 numbered ponds, whose probes are silent, so each has a call open. South reads 6.
2. Cat sends `subscribe south 3 25` and `follow`, and reads the replies. From then on she reads a steady 200 bytes every 0.1 seconds. Her socket has `SO_RCVBUF` 4096 and `TCP_MAXSEG` 1400, so that the backlog isn't in her own buffer.
3. Bob sends `going pond-N 20` for each of the 500 in turn, 16 times over, and then stops. That's 8,000 lines.
4. Twenty seconds after he began, south reads 1.

**The right answer.** Cat gets `low south` within about ten seconds, which is the time that she takes to read 16 KB and her own buffer. README.md says that cover lines are held back, and notices pass them, while over 16 KB is on its way, and that a flood of them doesn't pile up ahead of a warning. Rule 12 in NOTES.md says that nobody's trips ever hold back my notice, and rule 7's only exception is a probe's flood.

**What it did.** `low south` came **133 seconds** late, behind 263 KB of cover lines, in both runs. With the same 8,000 trips at one pond, or with none, it came at once.

It also happens when Bob keeps sending. In these runs he did so for 125 seconds before the low reading, and Cat sent `ping` every minute, as README.md advises:

| Ponds that he goes to | His trips a second | `low` was late by | Cover lines ahead of it |
|-|-|-|-|
| 1 | 2,000 | 10 s | 20 KB |
| 40, on a farm of 40 | 2,000 | 17 s | 34 KB |
| 100, on a farm of 100 | 2,000 | 32 s | 63 KB |
| 500 | 100 | 75 s | 147 KB |
| 500 | 2,000 | 154 s and 216 s, in two runs | 305 KB and 427 KB |

Cat was never dropped, and got the warning in every run.

### What else was tried
None of this found a bug.
- Sixty random four-hour nights on the simulated clock, against a model written for this review. They had calls, trips, followers, lost subscriptions, several connections for one worker, `quiet`, and silence limits from 2 to 30 minutes. All 62,839 replies, notices and cover lines matched, allowing for the clock's jitter in the figures.
- Other shapes of farm, with everyone subscribed and following: 3,200 connections, 2,000 workers, 4,000 ponds, and names of 64 characters. Also a full outbox together with 15,000 waiting cover lines.
- Memory over a long life. It stayed under 5 MB through three million readings on one connection, and through 20,000 reconnections.
- A listener filled by strangers, and 20,000 bad tokens while nothing read the log. A worker's `low` still got through.
- IPv6, odd values of `--silence`, SIGINT, SIGQUIT and SIGHUP. The last ends the broker with no `bye`.

### For the owner to decide
These follow the rules as README.md and NOTES.md give them, but could hurt someone. They add to the nine in the review below, and the worst is first. Ann has sent `subscribe north 3 25`, and Cat follows north.
1. **One slow answer hides a call for two hours.** The pond reads 2.00, Bob sends `going north 120`, and Ann's connection ends. The pond then reads 1.00 every minute. Cat's last line is `coming eta=7200 by=bob` until `unanswered`, 125 minutes later. Should a trip count if it's due long after the pond is low?
2. **A mistaken lost subscription hides a real call from followers.** Bob subscribes with a level of 30 and hangs up, so Cat is told `unanswered` for a healthy pond. Later the pond really falls to 1.00, and Ann is told `low`. Cat gets no new line. A worker can also leave one by accident: if they unsubscribe on a new connection while the old one is still open, its subscription is lost when it ends.
3. **A phone that keeps reconnecting can unsubscribe the same worker's healthy tablet.** Ann's tablet is subscribed and isn't alarmed. Her phone opens eight more connections, and none is seen to end. The tablet is the oldest, so it gets `bye replaced`, and its subscription is gone until it subscribes again.
4. **Some of the lowest readings are refused.** `oxygen 1e-05`, which is how Python prints that number, gets `error bad_oxygen`, and so does `oxygen -5.01`. Only the probe is told. Workers hear nothing until the pond is `unknown`.
5. **A reading that was held up counts as new.** With `--silence 3s`, the broker was paused for eight seconds while a reading waited. Ann then got it with `age=0`, and was never told `unknown`.

## 2027-01-09, at 986ffb4: no bug found

### What was tried
All of this was on the built program, with real sockets, unless it says otherwise.
- A random 17-minute night on the real clock: 40 ponds with noise, silences and switches, and six workers, two of them quiet. All 4,415 notices matched a model written separately for this review, in status, time, reading and trend.
- Odd numbers and text in the commands, the edges of their ranges, huge minutes, lines of 512 and 513 bytes, and some 30 odd token lists.
- Probes and workers that send and hang up without reading, a half-closed connection, half a line while cover lines are held back, and a ninth connection.
- A token of the wrong kind, an HTTP request, 3,000 strangers stopped in mid-line, a shutdown and a restart.
- Floods of six kinds of worker's command, which delayed another worker's `low` by 7 ms at most. Also 200 phones that stopped reading until their outboxes filled, and 500 ponds with 400 workers.
- Longer nights on the simulated clock, in tests that aren't committed. Items 1, 2 and 8 below come from those.

### For the owner to decide
Each of these follows the rules as README.md gives them, but could hurt someone. The worst is first. Ann has sent `subscribe north 3 25`, and the probe reads every minute.
1. **A new fall can be called `clear` until it's too late to drive over.** The probe reads 5.00 for 30 minutes, is silent for 15, and comes back with 3.35, 3.24, 3.13, 3.02 and 2.91. After `unknown`, Ann is told `clear north oxygen=3.35 age=0 trend=0.000 crossing=none`, and her next word is `low`, four minutes later. The old flat readings outvote the new ones. With no silence, a fall of 0.10 a minute from a steady 5.00 is first called `falling` 7 minutes before it reaches 3, though she asked for 25. Should a silence start the trend afresh, as a switch does? Should the window be shorter than 30 minutes?
2. **Frequent switches and `quiet` together hide a whole fall.** An aerator switches every two minutes, so there's never a trend, and the pond falls 0.05 a minute from 4.00. With `quiet 30`, Ann gets one `unsure` at 4.00, and then nothing until `low` 21 minutes later. Followers see `watched` until then. README.md says to watch the numbers while `unsure`, but `quiet` leaves them out. Any worker may report such switches. Should `unsure` be thinned?
3. **A phone that drops before its warning leaves no call.** Ann's connection ends while she's `unsure`, and the pond then reads 1.00. Followers are told `unwatched`, and never `waiting` or `unanswered`.
4. **Lowering a level can end a warning that's still due.** The pond reads 2.9 and then 3.1, so Ann is `easing`, and Bob is going. She types a level of 30 by mistake, and at once puts it back to 3. She's told `unsure`, and the call and Bob's trip end. Likewise, if her subscription is lost while the pond is at 2.5, `subscribe north 2 25` from her other device ends its call.
5. **A restart forgets a warning.** Ann is told `low` at 2.9, and the broker restarts. She subscribes again, the pond reads 3.1, and she's told `clear` after three minutes and not ten.
6. **One probe's flood can cost a slow phone another pond's warning.** Ann has stopped reading, north sends 100,000 low readings, and south then reads 1.00. She gets some 15,000 of north's and `bye too_slow`, and never south's. After 5,000 she does get south's, behind them all.
7. **Two probes that share a token hide a dead one.** One reads 2 and dies, and the other keeps reading 7. Ann is told `easing`, and never `unknown`.
8. **One worker's two connections can disagree.** Ann's tablet is also subscribed, with a lead time of 5. It's told `clear` by the reading that tells her phone `falling`. Rule 8 in NOTES.md says "I'm never told `clear`" after a warning, but it holds for each subscription, as README.md says.
9. **Many hang-ups at once hold up warnings briefly.** When 400 workers who subscribe to and follow 500 ponds all hung up, another worker's `low` took 2.3 seconds.
