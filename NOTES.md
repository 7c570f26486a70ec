# Notes

## Open questions about the spec
- **What is assumed about a tank whose sensor has failed?** The spec says "partly full". Here its
  water counts as sloshing even if the tank is really empty or full, and its weight still comes from
  the liters that were pumped in and out. Taking it to be half full would invent or lose water, and
  could pass a transfer that leans the real ship too far.
- **May a ship that is already past a limit be pumped back?** A failed sensor can put her there. The
  spec refuses a transfer if *any* step breaks a limit, so even one that would right her is refused.
  The way out is to repair the sensor or to reset the rehearsal.
- **Do officers share one ship?** Here they do, she carries out one order at a time, and anyone who
  can reach the port may give any command.
- **Should the ice be simulated?** The spec lists only the hull, tanks and pumps, so it isn't.

## Rules that must always hold
1. The pumps never take the ship past her stability limit or her lean limit, not even for one step
   in the middle of an order.
2. Moving water between tanks never gains or loses a liter, and no tank is overfilled or overdrawn.
3. A tank whose sensor has failed counts as partly full, so a failure never makes the ship look
   safer than she is.
4. A refusal names a limit that the order really would break, and it moves no water.
5. An order that is within every limit is accepted, and moves just what was asked.
