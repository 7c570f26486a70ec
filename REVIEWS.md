# Reviews

## 2027-01-07, at 6f25586 (after `SKIP`)
One minor bug was found, in the protocol. None was found in the ballast rules, plans or `SKIP`.

### Bug: the body of an HTTP/1.0 request is obeyed, if its method is one of the verbs
**Input.** On the sample ship, an officer types `PLAN day 1 WAIT 600` and `RUN day`. A new connection
then sends:

    STOP / HTTP/1.0\r\nContent-Length: 17\r\n\r\nRESET\nFORGET day\n

**Right answer.** `ERR unknown-command try HELP`, and the connection is closed with nothing changed.
NOTES.md says that a verb with the wrong words counts as known "unless the line is an HTTP request".
That's what happens to the same request with `HTTP/1.1`.

**What it did.** It replied `ERR usage STOP`, `ERR unknown-command try HELP`, `OK` and `OK`. The run
was ended (`pumps=idle`) and the plan was deleted (`PLANS` gave `OK 0`). The risk is small: browsers
don't send HTTP/1.0, though some proxies do, and `POST / HTTP/1.0` is turned away.

### For the owner to decide
README.md or NOTES.md names each of these, so none is counted as a bug. All were seen on the built
server, and all but the last on the sample ship.

1. **After a halt, she can't be pumped upright.** At second 26 of `ROCK port starboard 100000 1`,
   `SENSOR bottom-aft FAIL` halts her at `lean=9.86`. `TRANSFER starboard port 90000` would right her,
   but gives `ERR lean second=0`. So officers can't rehearse recovering with a sensor still failed.
2. **`SKIP` can be refused, which the ticket doesn't provide for** (the open question in NOTES.md).
   Take the legs `TRANSFER port starboard 100000`, `WAIT 600`, `TRANSFER starboard port 100000` and
   `TRANSFER starboard port 20000`. `SKIP` at second 0 gives `ERR lean second=1 lean=-6.11
   max_lean=6.00 leg=4`, even if the officer means to skip leg 3 or 4 as well.
3. **A skip in mid-swing leaves her leaning, and its reply doesn't say so.** With the ticket's plan
   `free`, two `SKIP`s at second 72 end in `lean=5.16 alarm=none pumps=done`. The ticket asks for this.
4. **Plans are easily lost.** Anyone who connects can `FORGET` another's plan or `RESET` their run,
   and a restart loses every plan.
5. **A failed sensor still shows the true level.** `TANKS` gives `bottom-aft liters=0 capacity=360000
   level=assumed-partly-full`, which a real officer couldn't know.
6. **Her deck can go under between two steps.** On the ship below, `TRANSFER low high 800000` is
   accepted, though its first half, `TRANSFER low high 400000`, gives `ERR freeboard second=1
   freeboard=-0.123`. It takes a pump that's allowed but far too fast to be real. At 4,000 liters a
   second, the whole transfer is refused.

       {"hull": {"size": {"length_m": 80, "width_m": 22, "height_m": 11.181},
                 "weight_kg": 17000000, "water_kg_per_m3": 1005,
                 "center_of_gravity": {"forward_m": 0, "starboard_m": 0, "up_m": 8.7}},
        "limits": {"min_gm_m": 0.15, "max_lean_deg": 15},
        "tanks": [
          {"name": "low", "size": {"length_m": 20, "width_m": 10, "height_m": 4},
           "floor_center": {"forward_m": 0, "starboard_m": 1, "up_m": 0}, "liters": 800000},
          {"name": "high", "size": {"length_m": 20, "width_m": 10, "height_m": 4},
           "floor_center": {"forward_m": 30, "starboard_m": 0, "up_m": 6}, "liters": 0}],
        "pumps": [{"name": "p", "liters_per_second": 800000, "tanks": ["low", "high"]}]}

### What was tried
- 500,000 random commands in 2,000 rehearsals, on the sample ship and random ones, against a new
  model in exact fractions. They went through the program's parser and commands, with a scripted
  clock, and included about 7,000 skips that were obeyed, 126 that were refused for a later leg, and
  149 halts. Every reply matched.
- Odd lines: tabs, CRLF, no line ending, bytes that aren't text, 256 and 257 bytes, the largest
  numbers, plans named `rock`, `1` and `-`, HTTP, 5,000 lines at once, and `HELP`'s reply sent back.
- Ship files that were empty, cut short, doubled, reached through a link or replaced while in use,
  and ones with repeated or unknown keys, or too many decimals.
- 40 officers sending 60,000 commands at once. No liter was lost, and nothing ran past a limit.
- The largest ship with 16 day-long plans. Officers who flooded it with `SENSOR`, or never read
  their replies, delayed another's `STATUS` by 60 ms at most.
- A shutdown in the middle of a run, and a restart.

## 2027-01-07, at f5846b2 (a second look at the same code)
One more minor bug was found. It errs on the safe side. The bug and the questions above still stand.

### Bug: a ship whose freeboard is exactly zero can be called past the limit
**Input.** `TRANSFER port starboard 120000`, on this ship:

    {"hull": {"size": {"length_m": 100, "width_m": 20, "height_m": 5.45},
              "weight_kg": 9520000, "water_kg_per_m3": 1000,
              "center_of_gravity": {"forward_m": 0, "starboard_m": 0, "up_m": 5}},
     "limits": {"min_gm_m": 0.5, "max_lean_deg": 10},
     "tanks": [
       {"name": "port", "size": {"length_m": 30, "width_m": 4, "height_m": 4},
        "floor_center": {"forward_m": 0, "starboard_m": -8, "up_m": 1}, "liters": 240000},
       {"name": "starboard", "size": {"length_m": 30, "width_m": 4, "height_m": 4},
        "floor_center": {"forward_m": 0, "starboard_m": 8, "up_m": 1}, "liters": 240000}],
     "pumps": [{"name": "heeling", "liters_per_second": 2000, "tanks": ["port", "starboard"]}]}

**Right answer.** `OK pump=heeling seconds=60`. By README.md's formulas, her draft is 5 m. At the last
step, GM is 2.5 + 20/3 - 4.868 - 0.032 = 64/15 m, and her center of gravity is 0.192 m to starboard.
So the tangent of her lean is 0.045, her dip is 0.45 m, and her freeboard is 5.45 - 5 - 0.45 = 0.
NOTES.md says that "a ship that is exactly at a limit is within it", and its rule 4 says that a
refusal names a limit that really would be broken.

**What it did.** It replied `ERR freeboard second=60 freeboard=-0.001`. `ROCK` and `CHECK` were refused
in the same way, and 119,999 liters were accepted. Of 69 ships with round numbers that were built to
end at exactly zero, 4 were refused.

Loading and the readings show it too:
- Give that hull a height of 5.6, a weight of 10000000, `starboard_m` 0.1 and `up_m` 7.5, with no tanks
  or pumps. Her GM is 5/3 m and her dip 0.6 m, so she should load. The server exits with 2, and says
  "the ship starts past her freeboard limit".
- With a height of 5.451, the first ship's transfer runs. `STABILITY` then ends `freeboard=0.000
  least_draft=4.549`, where the exact figures are 0.001 and 4.550.

### Seen, but not counted as bugs
- A first line with a known verb and a byte that isn't UTF-8, such as `SENSOR böw FAIL` in Latin-1,
  gets `ERR unknown-command` and is closed. In UTF-8 it gets `ERR usage` and stays open, as NOTES.md
  says. A test has it that a line which isn't text is no command, so this looks deliberate.
- On hulls of absurd shape, such as one of 67 tonnes that draws 200 m, the readings were a few
  millimeters from the exact figures, and always within 2 cm. No verdict differed.

### What was tried
All of it was on the built server, over TCP and with the real clock.
- Over 3,000 random ship files, with sides from 0.3 to 500 m and four densities of water, against a
  model that rounds nothing, not even the hull's weight. Every verdict on loading and on about 12,000
  transfers matched, `CHECK` agreed with each, and nothing panicked.
- Ships built from a known answer, to be exactly at a limit. That's how the bug was found.
- Numbers in the file written as `8e1`, `"80"`, `-0.0` and `1e400`, a byte order mark, no tanks, tanks
  that touch or miss by a millimeter, a file from a pipe, bad options and IPv6.
- Commands sent ahead of a line that's too long or after `QUIT`, a half-closed socket, telnet's
  opening bytes, a letter typed every 14 seconds, and silence in the middle of a line.
- The server paused for 3 seconds in the middle of an order. She caught up with the clock.
- 600 day-long `CHECK`s sent at once delayed another officer's `STATUS` by 110 ms at most. With 100
  officers sending them, `STOP` took half a second.
- 6,000 plans of 32 legs were written, run and forgotten, and 12,000 connections were reset in
  mid-line. Memory stayed under 4 MB, and no socket was left open.
