# Enough Time to Get There

A broker that warns fish farm workers of falling oxygen in time for them to reach the pond.

Probes publish readings over TCP. A worker subscribes to a pond with a level and their travel time. The broker fits a trend from the median of pairwise slopes, starting afresh when an aerator switches, and sends each worker the readings once the projected crossing is within their own lead time. Workers can say that they're going, and anyone can follow a pond to see who is, or that nobody is.

## Running it
Build it with `stet build`. Each probe's token is listed under its pond's name, and those are the farm's ponds. For real use, make each token from 16 random bytes. No token may be listed twice, even as a probe's and a worker's.

A worker may have several tokens, but a pond has just one, since a live probe would hide a dead one. The broker exits with 2 if a pond is listed twice, so give each probe a pond name of its own. It can't tell two probes that share a token from one that reconnects: their readings are mixed, and nobody is told `unknown` while either is live.

    export PROBE_TOKENS=north:north-0123456789abcdef
    export WORKER_TOKENS=ann:ann-0123456789abcdef,bob:bob-0123456789abcdef
    tmp/main --listen 127.0.0.1:7300

`--silence 20m` sets how long a probe may go without a reading. It's 5 minutes by default, and 30 at most. Nothing is saved, so a restart forgets every warning, call and trip, and no pond has a trend for three minutes. Nothing is encrypted, so use a private network or a tunnel.

To try it, play a worker who is 25 minutes from the north pond and wants it kept at 3 mg/L. In another bash:

    exec 3<>/dev/tcp/127.0.0.1/7300
    printf 'worker ann-0123456789abcdef\nsubscribe north 3 25\n' >&3
    cat <&3

In a third, play the probe for four minutes:

    exec 3<>/dev/tcp/127.0.0.1/7300
    echo 'probe north-0123456789abcdef' >&3
    for mg in 4.20 4.15 4.10 4.05; do echo "oxygen $mg" >&3; sleep 61; done

The worker sees this, give or take the last digits:

    ok
    ok
    unknown north
    unsure north oxygen=4.20 age=0 trend=none crossing=none
    unsure north oxygen=4.15 age=0 trend=none crossing=none
    unsure north oxygen=4.10 age=0 trend=none crossing=none
    falling north oxygen=4.05 age=0 trend=-2.951 crossing=1280

Ann's warning has opened a call. Here is one from opening to end, as a third worker who follows the pond sees it. Ann has subscribed as above, and the probe keeps reading every minute.

| Time | What happens | The follower gets |
|-|-|-|
| 0:30 | The follower sends `follow north`. | `ok`, and `cover north watched` |
| 3:00 | Ann is told `falling`, and sleeps through it. | `cover north waiting` |
| 8:00 | Nobody has answered. | `cover north unanswered` |
| 8:10 | Bob sends `going north 10`. | `cover north coming eta=600 by=bob` |
| 17:10 | Bob sends `arrived north`. | `cover north attended by=bob` |
| 17:30 | Bob sends `aerator north 1 on`, and Ann is told `easing`. The readings are good from 18:00. | |
| 28:00 | Ann is told `clear`, which ends the call and Bob's trip. | `cover north watched` |

## The protocol
Clients send lines of up to 512 bytes. Each is answered with `ok`, with `error REASON`, or with `bye REASON` as the connection closes. The first line signs in, as `probe TOKEN` or `worker TOKEN`.

| Who | Sends | Meaning |
|-|-|-|
| probe | `oxygen 4.25` | A reading in mg/L, from -5 to 100. Places after the second are dropped. One with an exponent, like `1e-05`, is refused. |
| probe | `aerator 1 on` | An aerator, numbered from 0 to 999, is now `on` or `off`. |
| worker | `subscribe north 3.5 25` | A pond, a level from 0.01 to 100 mg/L, and a lead time from 0 to 1440 whole minutes. It replaces the connection's earlier subscription to that pond, and the worker's lost ones. |
| worker | `unsubscribe north` | Ends the connection's subscription to that pond, and the worker's lost ones. |
| worker | `going north 20` | The worker is due there in 0 to 120 whole minutes. This lapses five minutes after they're due. |
| worker | `arrived north` | The worker is there, with or without a `going`. This lapses after 30 minutes. |
| worker | `leaving north` | Ends the worker's trip, if they have one. |
| worker | `follow north` | Asks for the pond's cover lines on this connection, or for every pond's if none is named. Following isn't subscribing. |
| worker | `unfollow north` | Stops them, for every pond if none is named. |
| worker | `quiet 5` | Thins out this connection's routine repeats, to one a pond in that many whole minutes, from 0 to 60. |
| worker | `aerator north 1 on` | The same report, for an aerator that's switched by hand. |
| worker | `ping` | Does nothing. Send it every minute or so, because a dead connection is as quiet as a healthy pond. |

A worker is sent a notice on subscribing, whenever their status changes, and for every reading unless the pond is `clear` or they've [quieted](#quieting-a-phone) it. Ponds are also checked every second, so a warning doesn't wait for the next reading.

    STATUS POND oxygen=MG_PER_L age=SECONDS trend=MG_PER_L_PER_HOUR crossing=SECONDS

| Status | Meaning |
|-|-|
| `low` | A warning: the reading is below your level. |
| `falling` | A warning: the projected crossing is within your lead time. |
| `easing` | Neither is so now, but an earlier warning awaits its all-clear. |
| `unsure` | No warning stands, and the reading isn't below your level, but there's no fresh trend, so watch the numbers. It isn't a warning, and `clear` follows as soon as there is one and no warning is due. |
| `clear` | No warning stands, and there's a fresh trend that doesn't reach your level within your lead time. |
| `unknown` | The probe is silent. The line ends after the pond's name. |

`age` is how old the reading is. The trend covers the last 30 minutes since a switch, and `trend` is `none` until those readings span three minutes. So switches that come more often than that keep a pond from having one, and then only a low reading brings a warning. `crossing` is the time left until your level, or `none` if the pond isn't heading there.

A *silence* is a gap between readings that's longer than the silence limit. After one, a second trend is fitted in the same way, from just those of the trend's readings that came since the latest silence. Once they span three minutes, the lower of the two is used and shown. Until then the usual one is, and it can bring `falling`, but it isn't *fresh*, so nobody is told `clear`. Any other trend is fresh. A switch starts both afresh.

After a warning, the all-clear needs ten minutes of good readings, which are those that bring you no warning. The ten minutes start at the first good reading. Another warning or an `unknown` starts them over at the next, and a switch doesn't. `clear` comes with the first good reading that's ten minutes or more after the start and leaves the pond with a fresh trend. A probe that stays wrong for ten minutes, such as one that's left out of the water, can still bring an all-clear.

A new subscription inherits the worker's warnings for the pond from all their subscriptions, lost or connected, whatever the levels. The least progress toward an all-clear counts. So putting a level right doesn't call off a mistaken warning. To do that, send `unsubscribe POND` first, on each connection that has the warning, and then subscribe again.

### Quieting a phone
A *routine repeat* is `falling` after `falling`, or `easing` after `easing`. After `quiet MINUTES`, one is left out if the connection's last notice for that pond was caused less than MINUTES ago. Each pond is timed separately. Nothing is saved up: the next repeat comes with a new reading, and has that reading's figures.

A change of status is always sent, and so are the notice on subscribing, **every `low` reading** and **every `unsure` one**. A reading that's left out still counts toward the trend and the ten good minutes, and calls, trips and cover lines aren't affected.

The setting covers all of the connection's subscriptions, present and future. A new `quiet` replaces it at once and brings no notice, and the time still runs from the last notice. Every connection starts at `quiet 0`, which leaves out nothing, so send it again after reconnecting.

### Calls and cover
A subscription is *alarmed* while it's `low`, `falling`, `easing` or `unknown`, and a pond has a *call* open while any subscription to it is alarmed. If an alarmed subscription's connection ends, it's *lost*: it's judged as before and keeps the call open, but is sent nothing. It ends when it would be `clear` or `unsure`, or when its worker subscribes to or unsubscribes from the pond on any connection.

A lost subscription never expires, since a timer can't tell a typing slip from a dying pond. So a mistaken one, such as a level of 30 for 3.0, keeps its call open. To end it, sign in with that worker's token and send `unsubscribe POND`.

Any worker may answer a call, subscribed or not. They have one trip per pond, which `going` or `arrived` replaces, and both need an open call. A trip belongs to the worker and not the connection, and ends with the call. It counts however late it's due, so `going north 120` keeps a pond that's already low from being `unanswered` for 125 minutes.

A pond's cover line is the first of these that applies:

| Line | When |
|-|-|
| `cover POND attended by=NAME` | Someone has arrived. |
| `cover POND coming eta=SECONDS by=NAME` | Someone is going. It names whoever is due first. `eta` is the time left, rounded down, and 0 if overdue. |
| `cover POND unanswered` | The call is five minutes old or more, and some subscription, lost or connected, is `low`, `falling` or `unknown`. |
| `cover POND waiting` | A call is open. |
| `cover POND watched` | Someone is subscribed. |
| `cover POND unwatched` | Nobody is. |

NAME ends the line, and may have spaces. Ties, and several arrivals, go to the first name in byte order.

Every `follow` brings the current lines, in byte order of the ponds' names. After that, a line is sent whenever the state, the name or the due time changes, and the check each second finds what time alone has changed. It follows any notice with the same cause.

Cover lines never count toward `too_slow`. They're written a pond at a time, and only until over 16 KB is on its way to the follower. The rest are held back until there's room, and notices and replies pass them, but a `bye` doesn't. Ponds take turns, so a busy one can't keep another's line waiting, and a `follow` that's sent meanwhile may start partway through the order. Once 16 lines are waiting for one pond, the next replaces them, so a slow follower may miss any but each pond's newest. Lines that have already been written, to that 16 KB or to the phone's own buffer, still have to be read before a later notice.

### Errors and goodbyes
An `error` is `bad_command`, `bad_oxygen`, `bad_level`, `bad_lead_time`, `bad_aerator`, `bad_minutes`, `no_such_pond` or `no_call`. It's the first of those that applies, and changes nothing. A `bye` is `sign_in_first`, `bad_token`, `try_later`, `line_too_long`, `idle` (a probe sent nothing for an hour, or a client took a minute to start signing in, or over one line), `full`, `shutdown`, `too_slow` (10,000 notices were waiting) or `replaced` (see below). Keep reading, even as a probe: a connection whose output is stuck is cut off with no `bye` after a minute, or a second after it's replaced. A worker's waiting notices come before their `bye`. Nothing is sent once a connection has ended, so reconnect, and subscribe and follow again. You're then told how the pond stands, and an earlier warning still awaits its all-clear.

A probe's or a worker's ninth connection replaces whichever of the other eight has gone longest without sending a whole line. Signing in counts as a line, and so does one that's refused. A tie goes to the oldest. So a connection that only listens can still be replaced, however healthy it is: keep sending `ping`.

A probe's pace isn't limited, since every low reading has to be forwarded. So a probe that sends thousands of readings at once, from a pond that isn't `clear`, holds up other ponds' warnings on a slow phone. Once 10,000 notices are waiting, that phone is dropped as `too_slow`, and misses any warning until it subscribes again.

## What's proved, and what's tested
The proofs mostly cover what happens inside the broker. They begin when it's handed a command, or makes its *check* of the ponds each second. They end with a notice in a connection's *outbox*, or a cover line queued for a follower. Getting a worker's command that far, and getting the lines from there to their phone, is mostly only tested.

**What a worker is told.** This is proved for every reading, aerator report, new subscription and check. The notices here include the routine repeats that a quiet worker goes without.
- A reading below a subscriber's level makes a `low` notice for them with that reading, whatever the trend.
- Afterward, a subscriber's latest notice is a warning exactly when the probe is live and the pond is below their level, or projected to reach it within their lead time. So they aren't told `clear`, `unsure` or `easing` then.
- Their latest notice is `unknown` exactly when the probe is silent.
- At the same level, nobody is under a warning unless everyone with a longer lead time is too. So a longer lead time never brings a later first warning.
- Nobody's latest notice is `clear` while the pond has no trend, or after a silence until the readings since span three minutes. It's `unsure` exactly when the probe is live, there's no fresh trend, and no warning is due or awaits its all-clear.
- No subscription is sent `clear` until each of its warnings has been followed by readings that span ten minutes, with no warning or `unknown` among them.
- A new subscription starts no nearer its all-clear than any of that worker's others for the pond, lost or connected, whatever the levels. It inherits from nobody else.
- After a warning, the all-clear comes exactly when there's a fresh trend, no warning is due, and the latest reading is ten minutes or more after the first good one since the last warning or `unknown`. A switch never turns a warning into an all-clear, and never starts the ten minutes over.
- A notice other than `unknown` has the latest reading, its age, the trend and the time to that worker's own level.

**Being quiet.** This is proved:
- A notice is left out for being quiet exactly when it's `falling` or `easing` after the same, and that connection's last notice for the pond was caused less than its quiet time ago. Each notice that's let through starts that pond's time over, and one that's left out doesn't.
- So a change of status, the notice on subscribing and a `low` or `unsure` reading go straight to the outbox, however quiet the worker is.
- All that's said here of statuses, the all-clear, the trend, calls and cover holds whoever is quiet. Whether a connection is sent a notice goes by its own setting and times, and no other's.
- `quiet` changes only that connection's setting. It leaves every pond, call, outbox and time of a last notice as it was.
- A new connection starts at `quiet 0`, which leaves out nothing.

**Lost connections, calls and cover.** This is proved:
- When a connection ends, each of its alarmed subscriptions is kept as lost, just as it stood, and every call and trip stays as it was.
- Every reading, aerator report, new subscription and check judges a lost subscription as it would a connected one. It ends only when it would be `clear` or `unsure`, or its worker subscribes or unsubscribes.
- A pond has a call open exactly while a subscription to it is alarmed. A new call has no trips, and one that's still needed keeps its age and its trips.
- A trip command changes just one worker's trip at that pond. Once it reaches the broker, it's refused only if there's no such pond, or it's a `going` or an `arrived` and there's no call.
- After every check, and every reading, aerator report, subscription or trip at a pond, that pond's cover is the first line of the table that applies.
- While a connection follows a pond, the newest line queued for it is that pond's cover. That it keeps following until it unfollows or ends is only tested.
- So after every check, if a pond is low, falling or unknown for anyone, its call is five minutes old, and nobody is going or there, the newest line queued for every follower is `unanswered`.
- Each `follow` queues a line for each pond that it names, and none waits for a pond that isn't followed. A connection that collects its lines gets as many as it has room for, and at most 16 more, however many ponds have lines waiting. The rest keep waiting.
- Trips, following and collecting cover lines change no pond, subscription or outbox.

**The trend.** This is proved:
- Every reading goes to its pond's trend. It's taken unless it comes within 30 seconds of the last one taken, and then the trend keeps just those of the last 30 minutes.
- A switch empties both trends, and a repeated report doesn't. The trend only ever gains the reading that's being published.
- There's a trend exactly when its readings span three minutes. It's the median of the slopes between all pairs of them, with the slopes and the median rounded down. If each reading is lower than the one before, rounding never hides the fall.
- The second trend is the same median, for just those readings that came since the latest silence. Once there is one, the lower of the two is used, and until then the usual one. So a silence never brings a later warning than the usual trend alone would.

**Who gets what.** This is proved:
- Each notice goes to the back of its subscriber's outbox, once, under its pond's name, and nobody else is sent it. It's left out only if the worker is too quiet for it, or that connection is being ended as `replaced` or `too_slow`. A notice makes a connection `too_slow` only when its own outbox is full.
- A connection that collects its notices gets all that are waiting, in order. A worker's does so after every wait for a line, even one that ends the connection.
- A check covers every pond.
- A reading, aerator report, `subscribe` or `unsubscribe` changes only the pond that it names. Once it reaches the broker, it's refused only if there's no such pond. Unsubscribing ends just that one subscription, and that worker's lost ones there.
- Every subscription that isn't lost has a connection. Ending a connection disconnects all of its subscriptions and nobody else's. Signing in never costs another probe or worker a connection.
- A connection is never replaced while another of the same probe's or worker's, that isn't being ended already, has gone longer without a line, or as long and is older. Being sent notices doesn't count as a line. That every whole line does, and no part of one, is only tested.
- Until a shutdown begins, each line that's read from a probe and parses as a reading is published, and only under the pond's name that its token was verified as. Answering a probe's line publishes nothing else, and nothing is published in a shutdown.
- When a worker's `subscribe`, `unsubscribe`, `aerator`, `going`, `arrived`, `leaving` or `quiet` is carried out, the broker is given the values that were parsed.
- A worker's connection collects lines, subscribes, unsubscribes, follows, goes quiet and reports trips only as itself, and never as another connection.
- Publishing a reading and checking the ponds never panic, short of running out of room. Fitting a trend always returns.

**Where the proofs stop.** They show that warnings follow the trend, and not that the trend is a good forecast. A median over 30 minutes is slow to see a new fall. So a fall with no silence is seen late: after a steady spell, a pond that's falling fast can stay `clear` until it's nearly or already `low`.

The proofs trust Stet's libraries to commit each change and to verify tokens. A notice's crossing, and what's said of a silence, are proved only for a clock that doesn't go backward. The claims share their time limits and the outbox's size with the code, so those numbers are held by tests. Three things are checked at run time: that a connection is still signed in, that a probe's token names a pond, and that a worker's command comes from a listed worker.

**These are only tested,** mostly by running the real program on a simulated network and clock:
- Parsing, the text of a notice or a cover line, including its `eta`, and the settings, including that a pond is listed only once.
- That each of a worker's lines is carried out, does nothing more, and gets the right reply. So it isn't proved that an `ok` means that the command was done.
- That a trip or a subscription is put down to the worker who signed in, and that workers with different names are told apart.
- That the check runs every second, and that each reading and command is given the right time.
- Waking a worker's connection and writing its lines to the socket, including past a worker who has stopped reading or is sending bad input. What each connection receives is compared with a plain model as workers come and go.
- That cover lines are sent in order, so that the last one a follower reads is the newest. Also that a follower who keeps up gets each just once, and that a flood of them neither piles up ahead of a warning nor gets a follower cut off. That includes working out a connection's room, and that ponds take turns. On real sockets, a follower who reads 2 KB a second gets her warning within 15 seconds, after 8,000 trips at 500 ponds.
- That the broker is told when a connection ends. Also that it's a ninth connection that replaces another, which is then closed, so that one token can't use up the broker's connections.
- That the claims mean what the spec does. A pond and the cover lines are each compared with a separate plain model over random nights. So is what a quiet worker gets, beside a second broker that has the same night with nobody quiet.
- Size. The built program is run with 500 ponds and 400 workers who subscribe to them all and go quiet. When every pond goes low together, the 200,000 notices arrive in about half a second. They then all follow every pond, and one goes to each.
