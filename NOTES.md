# Notes

## Open questions about the spec
- **Should a ship load if she floats level with her whole deck exactly at the water?** Her freeboard
  is exactly zero, which rule 13 puts within that limit. But she has always been rejected as too
  heavy to float, and the ticket doesn't name that flaw, so she still is. One that leans or trims
  until an edge or a corner of her deck is at the water does load.

## Rules that must always hold
1. The pumps never take the ship past her stability limit or her lean limit, not even for one step
   in the middle of an order. Nor do they put her deck under water or lift her bottom out of it, at
   any step of any order.
2. Moving water between tanks never gains or loses a liter, and no tank is overfilled or overdrawn.
3. A tank whose sensor has failed counts as partly full, so a failure never makes the ship look
   safer than she is, and never turns a broken limit into a kept one.
4. A refusal names a limit that the order really would break, and it moves no water.
5. An order that is within all four limits is accepted, and moves just what was asked.
6. A plan of orders is accepted exactly when they would be, typed one after another, and they take
   at most a day. Run to its end with nothing skipped, it leaves the water just where they would.
7. The pumps never take her past a limit at any step of a plan, whatever is typed while it runs.
8. `CHECK`, writing a plan and a refused `RUN` never change the ship.
9. `SKIP` itself moves no water, and never changes a written plan.
10. A `SKIP` that's answered `ERR` changes nothing: whatever was running goes on as it would have.
11. A connection that begins with an HTTP request changes nothing, whatever it sends afterwards.
12. A line whose first word is a known verb, and which isn't an HTTP request, is never answered
    `ERR unknown-command`.
13. A ship that's exactly at a limit is within it, and one that's past it isn't, but for the rounding
    that README.md states. That's the meaning of a limit in all of these rules.

## Other rules
- A step is one second of pumping. Step 0 is the moment that the pump starts, and is checked too.
- Both tanks of an order count as sloshing for as long as its pump runs, even when full or empty.
- Her dip is half her trim, plus half her width times the tangent of her lean, each taken without
  its sign and before it's rounded. Her freeboard is the hull's height, less her draft and her dip.
  Her least draft is her draft less her dip. Below zero, she's past `freeboard` or `least-draft`.
- If she's past several limits, the one that's named is the first of `stability`, `lean`,
  `freeboard` and `least-draft`.
- All four limits count in a refusal, in `alarm`, when a failed sensor halts an order, and at
  loading. Freeboard and least draft are judged at each step, and not between two.
- `TRANSFER` and `ROCK` are refused at second 0 on a ship that's already past a limit, even if they
  would right her. The way out is to repair the sensor or to reset the rehearsal.
- The lean is judged by its tangent, with the limit's tangent rounded down to a millionth.
- GM is that of the weaker axis, across or fore and aft, and `slosh_loss` is how much more it would
  be if no water sloshed. The lean is always worked out across her, and the trim fore and aft.
- GM, freeboard and least draft are shown rounded down and the lean rounded up, so that a reading
  agrees with a refusal.
- With no positive GM, the lean and trim read `unstable`. So does a trim of more than her length.
  In either case her freeboard and least draft read `unstable` too, and she's past `freeboard`
  unless an earlier limit is broken.
- A tank with a failed sensor sloshes even if it's really empty or full, and weighs what was pumped
  into it. `TANKS` and refusals still give its true liters, and `TANKS` says
  `level=assumed-partly-full`.
- Officers share one ship, with no sign-in, and she carries out one order or plan at a time.
- The ice isn't simulated.
- The ship's clock ticks in whole seconds, so an order's first step comes at the next tick.
- An order goes on after its officer disconnects. `STOP` with nothing running is `OK`.
- Of two pumps that are equally fast, the one listed first is used.
- Liters are a whole number from 1 to 125 billion, and cycles from 1 to 100,000. Anything else is
  `ERR usage`.
- A plan's name follows a tank's rules. It may be `transfer` or `rock`, since `CHECK` with one word
  after it always means a plan.
- `PLAN name n leg` is refused, in this order, for `no-such-leg`, `too-many-plans`, `no-such-tank`,
  `same-tank` and `no-pump`. Any leg but the first of a new name is `no-such-leg`, and a refused
  first leg begins no plan. Otherwise an unknown name is `no-such-plan`, ahead of `busy`.
- Officers share the plans, and `RESET` keeps them. Changing a plan keeps its place in `PLANS`, and
  neither changing nor forgetting it alters a run that has begun.
- Each leg is judged as if typed when the one before ended. So at that second she's checked with the
  old leg's tanks sloshing, and then with the new leg's. After that, she's in the new leg.
- A `WAIT` is judged on the ship at rest, so it's refused at second 0 if she's past a limit. It's
  only a leg, and isn't a command.
- In a plan's refusal, `second` counts from the leg's start, and `too-long` from the plan's start to
  that leg's end. Within a leg, `too-long` comes after the water and the room, and before the limits.
- `CHECK TRANSFER` and `CHECK ROCK` end every refusal but `busy` with `leg=1`.
- `SKIP` judges all the later legs as `RUN` would, from the ship as `STOP` would leave her. If one
  would be refused, so is the `SKIP`, and the plan goes on, even if the officer means to skip that
  leg too. The refusal is worded as `RUN`'s is, and `leg` is the leg's number in the run.
- Where two legs meet, `SKIP` skips the new one. In the last leg, even of a plan that has only one,
  it's never refused.
- A failed sensor halts a plan, even in a wait, if any step that's left of any leg would break a
  limit. Only the reply to `SENSOR` names the leg.
- Commands and names may be typed in either case, and blank lines are ignored.
- `ERR unknown-command` closes a connection that hasn't yet sent a known verb. A verb with the wrong
  words after it counts as known, unless the line is an HTTP request.
- A line is an HTTP request if its last word begins `HTTP/`, in either case, whatever comes before.
  It's an unknown command.
- A byte that isn't UTF-8 makes its word wrong. That's `ERR usage` after a known verb, and
  `ERR unknown-command` in the first word.
- The connection is closed after `ERR line-too-long` (over 256 bytes) or `ERR server-full`, and
  after 30 minutes of silence, or one minute in the middle of a line.
- The server exits with 2 if the ship's file is flawed: a number is out of range, a name is
  repeated, a tank is overfilled, overlaps another or sticks out of the hull, a pump doesn't join
  two or more real tanks, or the ship sinks or starts past a limit. A ship whose draft is exactly
  her hull's height is too heavy to float.
- It also exits with 2 if the hull's own center of gravity is below the keel, or beyond the hull's
  ends or sides. Exactly on one of those is allowed, and so is above the deck. This is reported
  ahead of starting past a limit, and after the file's other flaws.
