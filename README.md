# Icebreaker Ballast Console
A TCP server on which officers rehearse rocking an icebreaker by pumping ballast water between her
tanks. It simulates each order a second at a time before the pump starts, and refuses it if any
step would break her stability limit or her lean limit.

    stet build
    tmp/main --listen 127.0.0.1:7000 --ship ships/bothnia.json

`--speed 10` runs the ship's clock ten times as fast. Everyone who connects shares the one ship.
There's no sign-in, and nothing is saved.

## A rehearsal
Connect with any line-based client. `>` marks what the officer types.

    > STATUS
    OK lean=0.00 trim=0.000 draft=6.000 gm=1.763 alarm=none pumps=idle
    > TRANSFER bottom-fore bottom-aft 360000
    ERR stability second=0 gm=0.248 min_gm=0.500
    > ROCK port starboard 110000 2
    ERR lean second=26 lean=6.11 max_lean=6.00
    > ROCK port starboard 100000 2
    OK pump=heeling seconds=200

Five seconds later, she has begun to lean:

    > STATUS
    OK lean=1.17 trim=0.000 draft=6.000 gm=1.763 alarm=none pumps=running seconds_left=195
    > SENSOR bottom-aft FAIL
    OK pumps=halted limit=lean

The first transfer would have ended safely, but both of those wide tanks slosh on the way. The
failed sensor means that one of them may be sloshing, so the full swing is no longer safe.

## Commands
| Command | What it does |
|-|-|
| `STATUS` | Shows the lean, trim, draft, GM, any limit that she's past (`alarm`), and whether the pumps are `idle`, `running`, `done`, `stopped` or `halted` |
| `STABILITY` | Shows the center of gravity, the GM lost to sloshing, and the two limits |
| `TANKS`, `PUMPS`, `HELP` | Reply `OK n`, and then n lines |
| `TRANSFER from to liters` | Starts a transfer, with the fastest pump that's piped to both tanks |
| `ROCK from to liters cycles` | In each cycle, pumps the liters over and back, and then as many the other way and back |
| `STOP` | Stops the pump, and leaves the water where it is |
| `SENSOR tank FAIL`, `SENSOR tank REPAIR` | Fails or repairs a level sensor. A running order halts if the rest of it is no longer safe |
| `RESET` | Puts the ship back as she was loaded, with every sensor working |
| `QUIT` | Closes the connection |

Lengths are in meters, and the lean is in degrees. The lean is positive to starboard, and the trim
is how much deeper the bow is than the stern. GM, the metacentric height, measures stability.

A refusal is `ERR` and one of `stability`, `lean`, `not-enough-water`, `not-enough-room`,
`too-long` (over 24 hours), `busy`, `no-pump`, `same-tank`, `no-such-tank` or `usage`, with the
numbers behind it.

## The ship
Copy ships/bothnia.json to describe another, with up to 64 tanks and 64 pumps. The hull and the
tanks are rectangular blocks, and places are measured from the keel amidships. The formulas are the
usual ones for small angles: GM is KB + BM - KG, less the free-surface loss of each tank that
sloshes, and the tangent of the lean is the center of gravity's sideways offset over GM.

## What's proved
These hold for every ship and every sequence of orders. "Within her limits" means by the program's
own figures for the ship.
- Whenever a pump is running, the ship is within her limits. She still is when the order finishes
  or an officer stops it.
- She always has exactly the liters that she was loaded with, and no tank is overfilled or overdrawn.
- An order between two tanks that share a pump is accepted exactly when the pumps are at rest, the
  tanks have the water and the room, it takes at most a day, and every step is within her limits.
  A refused order changes nothing.
- The check finds the first unsafe step of an order, and a limit that's broken there.
- A finished transfer has moved just the liters that were asked for, and finished rocking has put
  them all back.
- A tank with a failed sensor loses as much stability as a partly full one, and a failure never
  turns a broken limit into a kept one.

## What's only tested
- The formulas themselves, and turning the lean limit into a tangent. They're compared with worked
  examples, and with a separate model over random rehearsals.
- The pump's pace, the shape of a rocking cycle, and that a failed sensor halts only an order that
  has become unsafe.
- Reading the ship's file and the commands, the wording and rounding of replies, and officers acting
  at the same time.
- The largest ship, on the built server with 100 officers. A day-long order is checked in about 30 ms.

NOTES.md has the open questions and the smaller rules.
