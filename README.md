# Icebreaker Ballast Console
An icebreaker that's stuck can rock herself free by pumping ballast water from side to side. This
console lets officers rehearse that on a simulated ship. It's a TCP server, on which they give orders
to the pumps and watch her lean, trim and draft.

The console simulates each order a second at a time before the pump starts. It refuses the order if
any step would break one of her four limits: she must keep enough stability, she mustn't lean too
far, her deck mustn't go under water, and her bottom mustn't come out of it. A whole drill can be
written as a plan, which is checked in the same way before anything moves.

## Running a rehearsal
Build the server, and start it with the sample ship:

    stet build
    tmp/main --listen 127.0.0.1:7000 --ship ships/bothnia.json

Then connect from another terminal, with netcat or any other client that sends lines:

    nc 127.0.0.1 7000

Everyone who connects shares the one ship, and she carries out one order or plan at a time. There's
no sign-in, and nothing is saved. Starting the server with `--speed 10` runs the ship's clock ten
times as fast, and the speed can be from 1 to 3600.

The examples below follow on from each other, at the usual speed. Type what comes after each `>`.

### Giving orders
Look at the ship, and pump 50,000 liters from one side to the other. `gm` is her metacentric height
(GM), which measures her stability.

    > STATUS
    OK lean=0.00 trim=0.000 draft=6.000 gm=1.763 alarm=none pumps=idle
    > TRANSFER port starboard 50000
    OK pump=heeling seconds=13
    (wait 13 seconds)
    > STATUS
    OK lean=2.93 trim=0.000 draft=6.000 gm=1.760 alarm=none pumps=done

Put her back as she was, and try two orders that aren't safe. Each refusal names the limit, and the
second at which it would be broken. The transfer would have ended safely, but water sloshes in both
of those wide tanks on the way.

    > RESET
    OK
    > TRANSFER bottom-fore bottom-aft 360000
    ERR stability second=0 gm=0.248 min_gm=0.500
    > ROCK port starboard 110000 2
    ERR lean second=26 lean=6.11 max_lean=6.00

Rock her a little less, and fail a tank's level sensor while she rocks. That tank may now be
sloshing, so the full swing is no longer safe, and the pumps halt.

    > ROCK port starboard 100000 2
    OK pump=heeling seconds=200
    (wait 5 seconds)
    > SENSOR bottom-aft FAIL
    OK pumps=halted limit=lean

### Running a plan
A plan is a named list of up to 32 legs. Each is a `TRANSFER`, a `ROCK` or `WAIT seconds`. Officers
share up to 16 plans. Begin with `RESET`, which puts the water back and repairs the sensor.

    > RESET
    OK
    > PLAN free 1 TRANSFER bow stern 100000
    OK legs=1
    > PLAN free 2 ROCK port starboard 110000 2
    OK legs=2
    > PLAN free 3 WAIT 30
    OK legs=3
    > PLAN free 4 TRANSFER stern bow 100000
    OK legs=4
    > CHECK free
    ERR lean second=26 lean=6.20 max_lean=6.00 leg=2
    > PLAN free 2 ROCK port starboard 90000 2
    OK legs=4
    > RUN free
    OK legs=4 seconds=314 peak_lean=5.36 lowest_gm=1.728 lowest_freeboard=4.641

Each leg is judged as if it were typed the moment that the one before ended, and the whole plan may
take a day. Those three readings are the worst at any of its steps. While it runs, `STATUS` ends
like `pumps=running seconds_left=264 plan=free leg=2`.

### Skipping a leg
If she's free after one cycle of rocking, `SKIP` ends that leg and begins the next. The first leg
takes 50 seconds and a cycle takes 92, so type it 142 seconds after `RUN`. The reply is the same at
any time in that leg, which ends 234 seconds after `RUN`.

    (wait 142 seconds)
    > SKIP
    OK leg=3 seconds_left=80

The water stays where it is, and the later legs still move the liters that they name. So they're
checked again from there. If one of them would be refused, `SKIP` gives that refusal as `RUN` would,
and the plan goes on. The officer can try again at another second, or `STOP`.

## Commands
| Command | What it does |
|-|-|
| `STATUS` | Shows the lean, trim, draft, GM, any limit that she's past (`alarm`), and whether the pumps are `idle`, `running`, `waiting`, `done`, `stopped` or `halted` |
| `STABILITY` | Shows the center of gravity, the GM lost to sloshing, the limits on GM and lean, and her freeboard and least draft |
| `TANKS`, `PUMPS`, `HELP` | Reply `OK n`, and then n lines |
| `TRANSFER from to liters` | Starts a transfer, with the fastest pump that's piped to both tanks |
| `ROCK from to liters cycles` | In each cycle, pumps the liters over and back, and then as many the other way and back |
| `PLAN name n leg` | Replaces leg n of a plan, or adds it as the next. Leg 1 of a new name begins a plan |
| `PLAN name`, `PLANS` | List a plan's legs, or the plans, oldest first, after `OK n` |
| `FORGET name` | Removes a plan. Neither this nor changing it alters a run that has begun |
| `RUN name` | Simulates the whole plan from the ship as she is, and starts it if every leg is accepted |
| `CHECK name` | Gives the reply that `RUN` would, and starts nothing. It also takes a `TRANSFER` or a `ROCK` in place of the name |
| `SKIP` | Ends a running plan's leg, and begins the next if all the later legs are accepted from there. In the last leg it ends the plan, and replies `OK pumps=stopped` |
| `STOP` | Ends the order or the whole plan, and leaves the water where it is |
| `SENSOR tank FAIL`, `SENSOR tank REPAIR` | Fails or repairs a level sensor. A running order or plan halts if the rest of it is no longer safe |
| `RESET` | Puts the ship back as she was loaded, with every sensor working. The plans are kept |
| `QUIT` | Closes the connection |

Lengths are in meters, and the lean is in degrees. The lean is positive to starboard, and the trim
is how much deeper the bow is than the stern.

Her *dip* is half her trim, plus half her width times the tangent of her lean, both without their
signs. Her `freeboard` is the hull's height less her draft and her dip, and her `least_draft` is her
draft less her dip. Neither may be below zero.

A refusal is `ERR` and one of `stability`, `lean`, `freeboard`, `least-draft`, `not-enough-water`,
`not-enough-room`, `too-long` (over 24 hours), `busy`, `no-pump`, `same-tank`, `no-such-tank`,
`no-such-plan`, `no-such-leg`, `too-many-plans`, `no-plan-running` or `usage`, with the numbers
behind it. When `RUN`, `CHECK` or `SKIP` refuses a leg, the reply ends with `leg=K`.

## The ship
Copy ships/bothnia.json to describe another, with up to 64 tanks and 64 pumps. The hull and the
tanks are rectangular blocks, and places are measured from the keel amidships. The formulas are the
usual ones for small angles: GM is KB + BM - KG, less the free-surface loss of each tank that
sloshes, and the tangent of the lean is the center of gravity's sideways offset over GM. They hold
only while her deck is above water and her bottom is under it, which is why those are limits too.
The hull's own center of gravity may be above the deck, but not below the keel or beyond her ends or
sides.

## What's rounded
A ship that's exactly at a limit is within it. Only two figures are rounded before she's judged:
- **GM is rounded up,** on both axes, by at most 130 gram-millimeters divided by her weight. That's
  a millionth of a millimeter on a ship of 130 tonnes, and less on a heavier one. Her trim, her dip
  and the tangent of her lean are divided by GM, so they fall short by the same share as it gains.
  With 1,000 tonnes, a GM of 0.1 m and a dip of 10 m, her freeboard and least draft are over by less
  than 0.00002 mm. So a ship that's past a limit by no more than that may pass, but this never
  refuses one that's within it. A GM so small that it could be all rounding counts as none, and her
  lean and trim read `unstable`.
- **The tangent of the lean limit is rounded down** to a millionth, which makes that limit stricter
  by less than 0.00006 degrees.

## What's proved
An officer can rely on these five promises, for every ship and every sequence of commands.

1. **The pumps never take her past a limit.** She's within her limits at every step of an order or a
   plan, and when it finishes or an officer stops it. A failed sensor can put her past one, but then
   nothing is left running.
2. **No water is gained or lost.** She always has exactly the liters that she was loaded with, and no
   tank is overfilled or overdrawn.
3. **A failed sensor never makes her look safer.** Its tank loses as much stability as a partly full
   one. The failure itself never raises her GM, and never turns a limit from broken to kept.
4. **An order or a run is only refused for a true reason.** The tank, liters, seconds or leg that go
   with the reason are true too.
5. **Asking does no harm.** A poll, a `CHECK` or a command that's answered `ERR` leaves her just as
   time alone would have.

### Where the proofs stop
- A *step* is one second of an order or a wait. She's proved to keep her stability and lean limits
  between steps too, apart from a tiny rounding error. Freeboard and least draft are judged only at
  the steps, so with a very fast pump her deck can go under between two.
- "Within her limits" means all four, by the program's own figures for her weight and stability,
  rounded as above.
- The proofs begin after a command or a ship's file has been parsed. They cover what the server
  does, and the reasons and readings that it works out.
- Writing those into a reply is only tested, and so are a reply's `alarm` and `seconds_left`. Whether
  a reply begins `OK` or `ERR` is proved for `TRANSFER`, `ROCK`, `CHECK`, `RUN` and `SKIP`.

### What else is proved
**Loading**
- A ship that loads is as her file says, is within her limits, and has no two tanks with the same
  name. That a good file does load is only tested.
- A hull whose center of gravity is below the keel, or beyond her ends or sides, never loads. That
  flaw is reported ahead of a broken limit, and only for such a hull.

**Limits and readings**
- When she's within her limits, no corner of her deck is under water, and no corner of her bottom is
  out of it.
- The GM that she's judged by is never less than the formula's, and is more by at most the rounding
  above. Her GM reading is under the minimum exactly when she's past that limit.
- Her freeboard and least draft readings are worked out exactly from that GM, and then rounded down
  to a millimeter. So each is negative, or `unstable`, exactly when she's past that limit.
- A poll's reply is made from the ship as she is at that second.

**Orders**
- An order is answered `OK` exactly when the pumps are at rest, it names two tanks that share a
  pump, they have the water and the room, it takes at most a day, and every step is within her
  limits. It then starts, with the fastest such pump. `CHECK` of an order answers `OK` on the same
  terms.
- A refusal for `stability`, `lean`, `freeboard` or `least-draft` gives the first unsafe step, and
  the first of those limits that's broken there.
- Both tanks of an order count as sloshing while it runs, even when they're full or empty.
- An order or a plan takes one step for each of the ship's seconds. Each step of an order moves some
  water, and no more than the pump's rate, and a wait moves none. Only `STOP`, `RESET`, `SKIP` or a
  failed sensor cuts one short.
- A transfer that runs to its end has moved just the liters that were asked for. Each cycle of
  rocking takes them all to one side and then the other, and at its end rocking has put them all
  back.
- `STOP` leaves the water where it is, and `RESET` puts her back as she was loaded.

**Plans**
- `RUN` and `CHECK` answer `OK` for a plan exactly when it exists, nothing is running, each leg
  would be accepted from where the one before leaves her, and the legs take at most a day. The two
  give the same reply.
- So a plan of orders is accepted exactly when they would be, typed one after another, and they take
  at most a day. Run to its end with nothing skipped, it leaves the water just where they would.
- A plan's refusal names the first leg that would be refused. An unknown name is reported ahead of
  `busy`.
- Writing or forgetting a plan changes neither the ship nor a run that has begun. No other command
  changes the plans.
- `PLAN` sets just the leg that it names, or else changes nothing. It refuses a gap in the legs'
  numbers, and a 17th plan. That it accepts every other good leg, and gives the right reason for a
  bad one, is only tested.
- `FORGET` removes just the plan that it names. Each plan has its own name, and they stay in order.
- `SKIP` answers `OK` exactly when a plan is running, and every later leg would be accepted starting
  from where the water is now. The next leg then begins, or the plan stops if there's none.
- `SKIP` moves no water. It answers `no-plan-running` exactly when no plan is running. Any other
  refusal is true, names the first leg that would be refused, and is never `too-long`.

**Sensors**
- `SENSOR` moves no water, and changes no other tank's sensor. It halts an order or a plan exactly
  when the rest of it, in any leg, is no longer safe, which a repair never causes. It gives the limit
  and the leg of the first unsafe step. A halt can raise her GM, since a full or empty tank stops
  sloshing when its pump does.

## What's only tested
- The formulas themselves are compared with worked examples, and with a separate model over random
  rehearsals. So are the lean limit's tangent, and the lean, trim, draft, center of gravity and
  sloshing loss that are shown. The rehearsals include plans and skips, and compare every field of
  `STATUS`, `STABILITY` and `TANKS` as they go. They run on the sample ship and on random lopsided
  ones, about half of which are weaker fore and aft and some of which are deeply loaded.
- A plan's `peak_lean`, `lowest_gm` and `lowest_freeboard` are compared with that model too.
- A ship that's exactly at a limit is tested to be within it, and to read as it would by hand. Her
  GM, freeboard, least draft and alarm are compared with the formulas in exact fractions, on 4,000
  ships of round numbers, many of them exactly at a limit, and on ships of any sizes.
- The lean that's shown is tested to agree with a refusal, on both sides of all 3,000 limits.
- Examples test the listing of a plan's legs, the count in `PLAN`'s reply, what `CHECK` of a single
  order says after its `OK` or `ERR`, and the wording of replies. They also test looking up whether
  a pump is piped to a tank, parsing the commands and the ship's file, and the file's other flaws.
- Tests of the whole server cover its options, the ship's clock, a connection's limits on silence
  and line length, which unknown commands close it, a full server, officers acting at the same time,
  and the examples on this page.
- Lines with random bytes in them test that a connection that begins with an HTTP request changes
  nothing, and that any other line that begins with a verb is never called unknown.
- The largest ship is run on the built server with 100 officers. A day-long order is checked in about
  30 ms, and a day-long plan of 32 legs in about 50 ms. A `SKIP` in its first leg takes about 30 ms.

## What's checked at run time
- The ranges of the numbers in the ship's file are checked as it's read.
- Working out her dip and readings is checked for overflow. A claim says nothing about a command that
  panics, which would end that officer's connection and leave the ship as she was. Tests on ships of
  extreme sizes find no overflow.

## Where to read more
NOTES.md has the rules that must always hold, and the smaller ones that aren't given here. AGENTS.md
shows a programmer around the code, the proofs and the tests.
