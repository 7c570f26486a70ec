# Notes

## Rules that must always hold
1. The pumps never take the ship past her stability limit or her lean limit, put her deck under
   water, or lift her bottom out of it. That holds at every step of an order or a plan, whatever is
   typed while it runs.
2. A ship that's exactly at a limit is within it, and one that's past it isn't, but for the rounding
   that README.md states. That's the meaning of a limit in all of these rules. So an edge or a corner
   of her deck may be at the water. But a ship that floats level with her whole deck at the water
   has no buoyancy to spare, and is too heavy to float.
3. Moving water between tanks never gains or loses a liter, and no tank is overfilled or overdrawn.
4. A tank whose sensor has failed counts as partly full, so a failure never makes the ship look
   safer than she is, and never turns a broken limit into a kept one.
5. An order that is within all four limits is accepted, and moves just what was asked. A refusal
   names a limit that the order really would break.
6. A command that's refused changes nothing: no water moves, and whatever was running goes on as it
   would have. Nor do `CHECK` and writing a plan ever change the ship.
7. A plan of orders is accepted exactly when they would be, typed one after another, and they take
   at most a day. Run to its end with nothing skipped, it leaves the water just where they would.
8. `SKIP` itself moves no water, and never changes a written plan.
9. A connection that begins with an HTTP request changes nothing, whatever it sends afterwards.
10. A line whose first word is a known verb, and which isn't an HTTP request, is never answered
    `ERR unknown-command`.

## Other rules
These are the ones that neither SPEC.md nor README.md gives.

**Limits and readings**
- All four limits count in a refusal, in `alarm`, in a halt and at loading. If she's past several,
  the one that's named is the first of `stability`, `lean`, `freeboard` and `least-draft`.
- GM is that of the weaker axis, across or fore and aft, and `slosh_loss` is how much more it would
  be if no water sloshed. The lean is always worked out across her, and the trim fore and aft.
- GM is shown rounded down and the lean rounded up, so that a reading agrees with a refusal.
- With no positive GM, the lean and trim read `unstable`. So does a trim of more than her length.
  In either case her freeboard and least draft read `unstable` too, and she's past `freeboard`
  unless an earlier limit is broken.
- The ice isn't simulated.

**Orders**
- Liters are a whole number from 1 to 125 billion, and cycles from 1 to 100,000. Anything else is
  `ERR usage`.
- Of two pumps that are equally fast, the one listed first is used.
- Step 0 is the moment that the pump starts, and is checked too. So an order is refused at second 0
  on a ship that's already past a limit, even if it would right her. The way out is to repair the
  sensor or to reset the rehearsal.
- The ship's clock ticks in whole seconds, so an order's first step comes at the next tick.
- An order or a plan goes on after its officer disconnects. `STOP` with nothing running is `OK`.

**Plans**
- A plan's name follows a tank's rules. It may be `transfer` or `rock`, since `CHECK` with one word
  after it always means a plan.
- `PLAN name n leg` is refused, in this order, for `no-such-leg`, `too-many-plans`, `no-such-tank`,
  `same-tank` and `no-pump`. Any leg but the first of a new name is `no-such-leg`, and a refused
  first leg begins no plan. Anywhere else, an unknown name is `no-such-plan`.
- Changing a plan keeps its place in `PLANS`.
- At the second where two legs meet, she's checked with the old leg's tanks sloshing, and then with
  the new leg's. After that she's in the new leg, so that's the one that `SKIP` skips.
- A `WAIT` is judged on the ship at rest, so it's refused at second 0 if she's past a limit. It's
  only a leg, and isn't a command.
- In a plan's refusal, `second` counts from the leg's start, and `too-long` from the plan's start to
  that leg's end. Within a leg, `too-long` comes after the water and the room, and before the limits.
- `CHECK TRANSFER` and `CHECK ROCK` end every refusal but `busy` with `leg=1`.
- A later leg can have `SKIP` refused even if the officer means to skip that leg too. The refusal's
  `leg` is that leg's number in the whole run.

**Sensors**
- A tank with a failed sensor weighs what was pumped into it. `TANKS` and refusals still give its
  true liters, and `TANKS` says `level=assumed-partly-full`.
- A failed sensor can halt a plan even in a wait. Only the reply to `SENSOR` names the leg.

**Connections**
- Commands and names may be typed in either case, and blank lines are ignored.
- A line is an HTTP request if its last word begins `HTTP/`, in either case, whatever comes before.
  It's an unknown command.
- `ERR unknown-command` closes a connection that hasn't yet sent a known verb. A verb with the wrong
  words after it counts as known, unless the line is an HTTP request.
- A byte that isn't UTF-8 makes its word wrong. That's `ERR usage` after a known verb, and
  `ERR unknown-command` in the first word.
- The connection is closed after `ERR line-too-long` (over 256 bytes) or `ERR server-full`, and
  after 30 minutes of silence, or one minute in the middle of a line.

**Loading**
- The server exits with 2 if the ship's file is flawed: a number is out of range, a name is
  repeated, a tank is overfilled, overlaps another or sticks out of the hull, a pump doesn't join
  two or more real tanks, or the ship is too heavy to float or starts past a limit.
- It also exits with 2 for a hull's center of gravity that README.md rules out, though one that's
  exactly on the keel, an end or a side is allowed. This is reported ahead of starting past a limit,
  and after the file's other flaws.
