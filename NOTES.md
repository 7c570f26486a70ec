# Notes

## Open questions about the spec
- **What is assumed about a tank whose sensor has failed?** The spec says "partly full". Here its
  water counts as sloshing even if the tank is really empty or full, and its weight still comes from
  the liters that were pumped in and out. Taking it to be half full would invent or lose water, and
  could pass a transfer that leans the real ship too far. So `TANKS` and a refusal still give its
  true liters, which an officer on a real ship couldn't read.
- **May a ship that is already past a limit be pumped back?** A failed sensor can put her there. The
  spec refuses a transfer if *any* step breaks a limit, so even one that would right her is refused.
  The way out is to repair the sensor or to reset the rehearsal.
- **Should an order be refused if it puts her deck under water?** The spec names only the stability
  and lean limits, so it isn't, and there's no limit on trim. A deeply loaded ship can dip her bow
  or her deck's edge with `alarm=none`, and then has less stability than is shown. The sample ship
  can't. The alternative is a third limit, on freeboard, which would apply at loading too.
- **Should the hull's center of gravity have to be somewhere plausible?** Any place within 500 m is
  taken on trust, if she starts within her limits. So a stray minus sign puts it below the keel, and
  unsafe orders then pass. The alternative is to reject one that's below or beyond the hull.
- **Do officers share one ship?** Here they do, she carries out one order at a time, and anyone who
  can reach the port may give any command.
- **Should the ice be simulated?** The spec lists only the hull, tanks and pumps, so it isn't.

## Rules that must always hold
1. The pumps never take the ship past her stability limit or her lean limit, not even for one step
   in the middle of an order.
2. Moving water between tanks never gains or loses a liter, and no tank is overfilled or overdrawn.
3. A tank whose sensor has failed counts as partly full, so a failure never makes the ship look
   safer than she is.
4. A refusal names a limit that the order really would break, and it moves no water.
5. An order that is within every limit is accepted, and moves just what was asked.

## Other rules
- A step is one second of pumping. Step 0 is the moment that the pump starts, and is checked too.
- Both tanks of an order count as sloshing for as long as its pump runs, even when full or empty.
- A ship that is exactly at a limit is within it. If a step breaks both, the refusal names stability.
- The lean is judged by its tangent, with the limit's tangent rounded down to a millionth.
- GM is that of the weaker axis, across or fore and aft, and `slosh_loss` is how much more it would
  be if no water sloshed. The lean is always worked out across her, and the trim fore and aft.
- GM is shown rounded down and the lean rounded up, so that a reading agrees with a refusal.
- With no positive GM, the lean and trim read `unstable`. So does a trim of more than her length.
- A tank with a failed sensor still shows its liters, with `level=assumed-partly-full`.
- The ship's clock ticks in whole seconds, so an order's first step comes at the next tick.
- An order goes on after its officer disconnects. `STOP` with nothing running is `OK`.
- Of two pumps that are equally fast, the one listed first is used.
- Liters are a whole number from 1 to 125 billion, and cycles from 1 to 100,000. Anything else is
  `ERR usage`.
- Commands and tank names may be typed in either case, and blank lines are ignored.
- The connection is closed after `ERR unknown-command`, `ERR line-too-long` (over 256 bytes) or
  `ERR server-full`, and after 30 minutes of silence, or one minute in the middle of a line.
- The server exits with 2 if the ship's file is flawed: a number is out of range, a name is
  repeated, a tank is overfilled, overlaps another or sticks out of the hull, a pump doesn't join
  two or more real tanks, or the ship sinks or starts past a limit.
