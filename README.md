# Enough Time to Get There

Oxygen in a fish pond falls overnight, and a worker needs time to drive over and start its aerators. This program is a broker that warns each worker early enough for their own drive.

Probes send it their readings over TCP. A worker subscribes to a pond with a *level* that the oxygen mustn't fall below, and a *lead time*, which is how long they need to get there. The broker fits a trend to the readings, from the median of their pairwise slopes, and warns the worker once the pond is due to cross their level within their lead time. Workers can say that they're going, and anyone can follow a pond to see who is, or that nobody is.

Before you rely on it, read the [limits that could cost someone a warning](#limits-that-could-cost-someone-a-warning).

## Running it
This builds the broker, and starts it for a farm with one pond and two workers:

    stet build
    export PROBE_TOKENS=north:north-0123456789abcdef
    export WORKER_TOKENS=ann:ann-0123456789abcdef,bob:bob-0123456789abcdef
    tmp/main --listen 127.0.0.1:7300

In a second bash, play Ann, who is 25 minutes from the north pond and wants it kept at 3 mg/L:

    exec 3<>/dev/tcp/127.0.0.1/7300
    printf 'worker ann-0123456789abcdef\nsubscribe north 3 25\n' >&3
    cat <&3

In a third, play the probe for four minutes:

    exec 3<>/dev/tcp/127.0.0.1/7300
    echo 'probe north-0123456789abcdef' >&3
    for mg in 4.20 4.15 4.10 4.05; do echo "oxygen $mg" >&3; sleep 61; done

Ann sees this, give or take the last digits. The last line is her warning, which says that the pond is losing about 3 mg/L an hour, and will reach her level in 1,280 seconds.

    ok
    ok
    unknown north
    unsure north oxygen=4.20 age=0 trend=none crossing=none
    unsure north oxygen=4.15 age=0 trend=none crossing=none
    unsure north oxygen=4.10 age=0 trend=none crossing=none
    falling north oxygen=4.05 age=0 trend=-2.951 crossing=1280

Ann's warning has opened a call. Here is one from opening to end, as another worker who follows the pond sees it. Ann has subscribed as above, and the probe keeps reading every minute.

| Time | What happens | The follower gets |
|-|-|-|
| 0:30 | The follower sends `follow north`. | `ok`, and `cover north watched` |
| 3:00 | Ann is told `falling`, and sleeps through it. | `cover north waiting` |
| 8:00 | Nobody has answered. | `cover north unanswered` |
| 8:10 | Bob sends `going north 10`. | `cover north coming eta=600 by=bob` |
| 17:10 | Bob sends `arrived north`. | `cover north attended by=bob` |
| 17:30 | Bob sends `aerator north 1 on`, and Ann is told `easing`. The readings are good from 18:00. | |
| 28:00 | Ann is told `clear`, which ends the call and Bob's trip. | `cover north watched` |

### Settings
Each probe's token is listed under its pond's name, and those are the farm's ponds. A worker may have several tokens, but a pond has just one, since a live probe would hide a dead one. No token may be listed twice, even as a probe's and a worker's. For real use, make each token from 16 random bytes. Nothing is encrypted, so use a private network or a tunnel.

`--silence 20m` sets the *silence limit*, which is how long a probe may go without a reading. It's 5 minutes by default, and may be from a second to 30 minutes. The broker exits with 2 for a bad setting, such as a pond that's listed twice.

## Limits that could cost someone a warning
**The trend can be late, or missing.**
- A median over 30 minutes is slow to see a new fall. After a steady spell with no silence, a pond that's falling fast can stay `clear` until it's nearly or already `low`.
- The crossing is projected from the latest reading, so one high reading can hold a warning back until the next.
- A trend needs three minutes of readings since the last aerator switch. If switches come more often than that, only a low reading brings a warning.
- `quiet` thins `easing` even when there's no trend, since that worker already has a warning to act on. So frequent switches can hide a second fall from a quiet worker until it's `low`.

**The broker believes its probes.**
- A probe that stays wrong for ten minutes, such as one that's left out of the water, can bring an all-clear.
- Two probes that share a token look like one that reconnects. Their readings are mixed, and nobody is told `unknown` while either is live.
- A reading is timed when it arrives, so a probe that has been offline should send its current reading, and not a backlog.
- If a reading is refused, as `1e-05` and `-5.01` are, only the probe is told. Workers hear nothing of it until the pond is `unknown`.

**A worker is only warned while they're connected.**
- A dead connection is as quiet as a healthy pond, and one that only listens can be replaced by the same worker's newer ones. So keep sending `ping`.
- A connection that ends while it isn't alarmed leaves nothing behind, so a later fall opens no call.
- Nothing is saved. A restart forgets every subscription, warning, call and trip, and no pond has a trend for three minutes.

**A slow phone can fall behind.**
- A probe's pace isn't limited, since every low reading has to be forwarded. So a probe that sends thousands of readings at once, from a pond that isn't `clear`, holds up other ponds' warnings on a slow phone. Once 10,000 notices are waiting, that phone is dropped as `too_slow`, and misses any warning until it subscribes again.
- A follower has to read the cover lines that have already been written before a later warning. That's about 16 KB at most, and whatever is in the phone's own buffer.

**Followers can miss a call.**
- A trip counts however late it's due, so `going north 120` keeps a pond that's already low from being `unanswered` for 125 minutes.
- A mistaken subscription that's lost keeps its call open until someone ends it. Followers may then get no new line when the pond really falls.

## The protocol
Clients send lines of up to 512 bytes, not counting the line feed, which may follow a carriage return. Each is answered with `ok`, with `error REASON`, or with `bye REASON` as the connection closes. The first line signs in, as `probe TOKEN` or `worker TOKEN`.

| Who | Sends | Meaning |
|-|-|-|
| probe | `oxygen 4.25` | A reading in mg/L, from -5 to 100. Places after the second are dropped. One with an exponent, like `1e-05`, is refused. |
| probe | `aerator 1 on` | An aerator, numbered from 0 to 999, is now `on` or `off`. |
| worker | `subscribe north 3.5 25` | A pond, a level from 0.01 to 100 mg/L, and a lead time from 0 to 1440 whole minutes. It replaces the connection's earlier subscription to that pond, and the worker's lost ones. |
| worker | `unsubscribe north` | Ends the connection's subscription to that pond, and the worker's lost ones. |
| worker | `going north 20` | The worker is due there in 0 to 120 whole minutes. This lapses five minutes after they're due. |
| worker | `arrived north` | The worker is there, with or without a `going`. This lapses after 30 minutes. |
| worker | `leaving north` | Ends the worker's trip, if they have one. |
| worker | `follow north` | Asks for the pond's cover lines on this connection, or for every pond's if none is named. Following isn't subscribing. |
| worker | `unfollow north` | Stops them, for every pond if none is named. |
| worker | `quiet 5` | Thins out this connection's routine repeats, to one a pond in that many whole minutes, from 0 to 60. |
| worker | `aerator north 1 on` | The same report, for an aerator that's switched by hand. |
| worker | `ping` | Does nothing. Send it every minute or so, to show that the connection is alive. |

A worker is sent a notice on subscribing, whenever their status changes, and for every reading unless the pond is `clear` or they've [quieted](#quieting-a-phone) it. Ponds are also checked every second, so a warning doesn't wait for the next reading.

    STATUS POND oxygen=MG_PER_L age=SECONDS trend=MG_PER_L_PER_HOUR crossing=SECONDS

| Status | Meaning |
|-|-|
| `low` | A warning: the reading is below your level. |
| `falling` | A warning: the projected crossing is within your lead time. |
| `easing` | Neither is so now, but an earlier warning awaits its all-clear. |
| `unsure` | No warning stands, and the reading isn't below your level, but there's no fresh trend, so watch the numbers. It isn't a warning, and `clear` follows as soon as there is one and no warning is due. |
| `clear` | No warning stands, and there's a fresh trend that doesn't reach your level within your lead time. |
| `unknown` | The probe is silent. The line ends after the pond's name. |

`age` is how old the reading is. The trend covers the last 30 minutes since a switch, and `trend` is `none` until those readings span three minutes. `crossing` is the time left until your level, or `none` if the pond isn't heading there.

A *silence* is a gap between readings that's longer than the silence limit. After one, a second trend is fitted in the same way, from just those of the trend's readings that came since the latest silence. Once they span three minutes, the lower of it and the usual trend is used and shown. Until then the usual one is, and it can bring `falling`, but it isn't *fresh*, so nobody is told `clear`. Any other trend is fresh. A switch starts both afresh.

After a warning, the all-clear needs ten minutes of good readings, which are those that bring you no warning. The ten minutes start at the first good reading. Another warning or an `unknown` starts them over at the next, and a switch doesn't. `clear` comes with the first good reading that's ten minutes or more after the start and leaves the pond with a fresh trend.

A new subscription inherits the worker's warnings for the pond from all their subscriptions, lost or connected, whatever the levels. The least progress toward an all-clear counts. So putting a level right doesn't call off a mistaken warning. To do that, send `unsubscribe POND` first, on each connection that has the warning, and then subscribe again.

### Quieting a phone
A *routine repeat* is `falling` after `falling`, or `easing` after `easing`. After `quiet MINUTES`, one is left out if the connection's last notice for that pond was caused less than MINUTES ago. Each pond is timed separately. Nothing is saved up: the next repeat comes with a new reading, and has that reading's figures.

A change of status is always sent, and so are the notice on subscribing, **every `low` reading** and **every `unsure` one**. A reading that's left out still counts toward the trend and the ten good minutes, and calls, trips and cover lines aren't affected.

The setting covers all of the connection's subscriptions, present and future. A new `quiet` replaces it at once and brings no notice, and the time still runs from the last notice. Every connection starts at `quiet 0`, which leaves out nothing, so send it again after reconnecting.

### Calls and cover
A subscription is *alarmed* while it's `low`, `falling`, `easing` or `unknown`, and a pond has a *call* open while any subscription to it is alarmed. If an alarmed subscription's connection ends, for whatever reason, it's *lost*: it's judged as before and keeps the call open, but is sent nothing. It ends when it would be `clear` or `unsure`, or when its worker subscribes to or unsubscribes from the pond on any connection.

A lost subscription never expires, since a timer can't tell a typing slip from a dying pond. To end a mistaken one, such as a level of 30 for 3.0, sign in with that worker's token and send `unsubscribe POND`.

Any worker may answer a call, subscribed or not. They have one trip per pond, which `going` or `arrived` replaces, and both need an open call. A trip belongs to the worker and not the connection, and ends with the call.

A pond's cover line is the first of these that applies:

| Line | When |
|-|-|
| `cover POND attended by=NAME` | Someone has arrived. |
| `cover POND coming eta=SECONDS by=NAME` | Someone is going. It names whoever is due first. `eta` is the time left, rounded down, and 0 if overdue. |
| `cover POND unanswered` | The call is five minutes old or more, and some subscription, lost or connected, is `low`, `falling` or `unknown`. |
| `cover POND waiting` | A call is open. |
| `cover POND watched` | Someone is subscribed. |
| `cover POND unwatched` | Nobody is. |

NAME ends the line, and may have spaces. Ties, and several arrivals, go to the first name in byte order.

Every `follow` brings the current lines, in byte order of the ponds' names. After that, a line is sent whenever the state, the name or the due time changes, and the check each second finds what time alone has changed. It follows any notice with the same cause.

Cover lines never count toward `too_slow`. They're written a pond at a time, and only until over 16 KB is on its way to the follower. The rest are held back until there's room, and notices and replies pass them, but a `bye` doesn't. Ponds take turns, so a busy one can't keep another's line waiting, and a `follow` that's sent meanwhile may start partway through the order. Once 16 lines are waiting for one pond, the next replaces them, so a slow follower may miss any but each pond's newest.

### Errors and goodbyes
An `error` is `bad_command`, `bad_oxygen`, `bad_level`, `bad_lead_time`, `bad_aerator`, `bad_minutes`, `no_such_pond` or `no_call`. It's the first of those that applies, and changes nothing. A `bye` is `sign_in_first`, `bad_token`, `try_later`, `line_too_long`, `idle` (a probe sent nothing for an hour, or a client took a minute to start signing in, or over one line), `full`, `shutdown`, `too_slow` (10,000 notices were waiting) or `replaced` (see below). Keep reading, even as a probe: a connection whose output is stuck is cut off with no `bye` after a minute, or a second after it's replaced. A worker's waiting notices come before their `bye`. Nothing is sent once a connection has ended, so reconnect, and subscribe and follow again. You're then told how the pond stands, and an earlier warning still awaits its all-clear.

A probe's or a worker's ninth connection replaces whichever of the other eight has gone longest without sending a whole line. Signing in counts as a line, and so does one that's refused. A tie goes to the oldest.

## What's proved, and what's tested
`stet prove` checks the proofs, and `stet test --scripts` runs the tests. The proofs mostly cover the inside of the broker. They begin when it's handed a command, or makes its check each second, and they end with a notice in a connection's *outbox*, or a cover line queued for a follower. For the exact claims, run `stet prove --list-claims`.

**This is proved:**
- **Warnings.** Every reading below a subscriber's level makes a `low` notice. After each reading, aerator report, new subscription and check, their latest notice is `unknown` exactly when the probe is silent, and otherwise a warning exactly when the pond is below their level or due there within their lead time. At the same level, a longer lead time never brings a later first warning.
- **The all-clear.** No subscription is `clear` without a fresh trend, or until each of its warnings has been followed by ten good minutes. The all-clear comes just when the protocol says, and a new subscription starts no nearer to it than that worker's others for the pond.
- **The trend.** The usual trend and the second are each the median of the slopes between pairs of their readings, rounded down, and none of those is from before a switch. The lower is used, so a silence never brings a later warning than the usual trend alone would.
- **Delivery.** Each notice for a connected subscription goes once to the back of its outbox, and to no other. It's left out only if it's a routine repeat within that connection's own quiet time, or the connection is being ended as `replaced` or `too_slow`. Trips, following and `quiet` change no subscription or outbox.
- **Calls.** A pond has a call open exactly while a subscription to it is alarmed, and a connection's end leaves its alarmed subscriptions, and every call and trip, as they were. After every check, the newest line queued for a pond's followers is the first in the table that applies.
- **Who may do what.** A reading is published only for the pond whose probe's token was given, and just as it was parsed. A connection acts only as itself, and signing in never costs another probe or worker a connection.

The proofs show that warnings follow the trend, and not that the trend is a good forecast. They trust Stet's libraries to commit each change and to verify tokens. A notice's crossing, and what's said of a silence, are proved only for a clock that doesn't go backward. Three things are checked at run time: that a connection is still signed in, that a probe's token names a pond, and that a worker's command comes from a listed worker.

**This is only tested,** mostly by running the real program on a simulated network and clock:
- **Text and numbers.** That covers the settings, parsing, and the text of each line. The claims share some time limits and the outbox's size with the code, so tests hold those numbers.
- **Getting a command to the broker.** Tests show that each of a worker's lines is carried out in that worker's name, at the right time, and gets the right reply, and that the check runs every second. They also show that the broker learns of a connection's end, and that a ninth connection replaces another.
- **Getting lines to a phone.** Tests show that they arrive in order, whoever else has stopped reading or is sending bad input, and that a follower keeps following until they unfollow or leave.
- **Pacing cover lines.** That a follower is handed at most 16 more lines than they have room for is proved only of `Follower.take_lines`, and not of the broker's function that a connection calls. Working out that room, and the ponds' turns, are only tested too. On real sockets, a follower who reads 2 KB a second gets her warning within 15 seconds, after 8,000 trips at 500 ponds.
- **That the claims mean what the spec does.** Ponds, cover lines and quiet workers are each compared with a separate plain model over random nights.
- **Size.** The built program is run with 500 ponds, and 400 workers who subscribe to them all and then follow them all. When every pond goes low together, the 200,000 notices arrive in about half a second.
