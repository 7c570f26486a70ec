# Reviews

## 2027-01-07, at 6f25586 (after `SKIP`)
One minor bug was found, in the protocol. None was found in the ballast rules, plans or `SKIP`.

### Bug: the body of an HTTP/1.0 request is obeyed, if its method is one of the verbs
**Input.** On the sample ship, an officer types `PLAN day 1 WAIT 600` and `RUN day`. A new connection
then sends:

    STOP / HTTP/1.0\r\nContent-Length: 17\r\n\r\nRESET\nFORGET day\n

**Right answer.** `ERR unknown-command try HELP`, and the connection is closed with nothing changed.
NOTES.md says that a verb with the wrong words counts as known "unless the line is an HTTP request".
That's what happens to the same request with `HTTP/1.1`.

**What it did.** It replied `ERR usage STOP`, `ERR unknown-command try HELP`, `OK` and `OK`. The run
was ended (`pumps=idle`) and the plan was deleted (`PLANS` gave `OK 0`). The risk is small: browsers
don't send HTTP/1.0, though some proxies do, and `POST / HTTP/1.0` is turned away.

### For the owner to decide
README.md or NOTES.md names each of these, so none is counted as a bug. All were seen on the built
server, and all but the last on the sample ship.

1. **After a halt, she can't be pumped upright.** At second 26 of `ROCK port starboard 100000 1`,
   `SENSOR bottom-aft FAIL` halts her at `lean=9.86`. `TRANSFER starboard port 90000` would right her,
   but gives `ERR lean second=0`. So officers can't rehearse recovering with a sensor still failed.
2. **`SKIP` can be refused, which the ticket doesn't provide for** (the open question in NOTES.md).
   Take the legs `TRANSFER port starboard 100000`, `WAIT 600`, `TRANSFER starboard port 100000` and
   `TRANSFER starboard port 20000`. `SKIP` at second 0 gives `ERR lean second=1 lean=-6.11
   max_lean=6.00 leg=4`, even if the officer means to skip leg 3 or 4 as well.
3. **A skip in mid-swing leaves her leaning, and its reply doesn't say so.** With the ticket's plan
   `free`, two `SKIP`s at second 72 end in `lean=5.16 alarm=none pumps=done`. The ticket asks for this.
4. **Plans are easily lost.** Anyone who connects can `FORGET` another's plan or `RESET` their run,
   and a restart loses every plan.
5. **A failed sensor still shows the true level.** `TANKS` gives `bottom-aft liters=0 capacity=360000
   level=assumed-partly-full`, which a real officer couldn't know.
6. **Her deck can go under between two steps.** On the ship below, `TRANSFER low high 800000` is
   accepted, though its first half, `TRANSFER low high 400000`, gives `ERR freeboard second=1
   freeboard=-0.123`. It takes a pump that's allowed but far too fast to be real. At 4,000 liters a
   second, the whole transfer is refused.

       {"hull": {"size": {"length_m": 80, "width_m": 22, "height_m": 11.181},
                 "weight_kg": 17000000, "water_kg_per_m3": 1005,
                 "center_of_gravity": {"forward_m": 0, "starboard_m": 0, "up_m": 8.7}},
        "limits": {"min_gm_m": 0.15, "max_lean_deg": 15},
        "tanks": [
          {"name": "low", "size": {"length_m": 20, "width_m": 10, "height_m": 4},
           "floor_center": {"forward_m": 0, "starboard_m": 1, "up_m": 0}, "liters": 800000},
          {"name": "high", "size": {"length_m": 20, "width_m": 10, "height_m": 4},
           "floor_center": {"forward_m": 30, "starboard_m": 0, "up_m": 6}, "liters": 0}],
        "pumps": [{"name": "p", "liters_per_second": 800000, "tanks": ["low", "high"]}]}

### What was tried
- 500,000 random commands in 2,000 rehearsals, on the sample ship and random ones, against a new
  model in exact fractions. They went through the program's parser and commands, with a scripted
  clock, and included about 7,000 skips that were obeyed, 126 that were refused for a later leg, and
  149 halts. Every reply matched.
- Odd lines: tabs, CRLF, no line ending, bytes that aren't text, 256 and 257 bytes, the largest
  numbers, plans named `rock`, `1` and `-`, HTTP, 5,000 lines at once, and `HELP`'s reply sent back.
- Ship files that were empty, cut short, doubled, reached through a link or replaced while in use,
  and ones with repeated or unknown keys, or too many decimals.
- 40 officers sending 60,000 commands at once. No liter was lost, and nothing ran past a limit.
- The largest ship with 16 day-long plans. Officers who flooded it with `SENSOR`, or never read
  their replies, delayed another's `STATUS` by 60 ms at most.
- A shutdown in the middle of a run, and a restart.
