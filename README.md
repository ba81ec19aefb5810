# keyhole
Follows a target past the zenith with an altitude-azimuth telescope mount. It turns a track into waypoints, packs them closer where the azimuth swings, and streams them to the mount's controller within its request limit. Between waypoints, the mount stays within a tenth of a degree of the target, measured on the sky.

## Running it
Build it with `stet release -o out/keyhole`. To see the waypoints for Vega passing over Washington, as CSV:

    out/keyhole plan examples/vega.csv --lat 38.92 --lon -77.07

To send them to a controller that takes 3 waypoints in a request, and 2 requests a second:

    out/keyhole send examples/vega.csv --lat 38.92 --lon -77.07 \
      --mount http://localhost:8080 --batch-size 3 --requests 2 --per 1s

Both report what to expect, `plan` on standard error:

    Waypoints: 8
    Worst expected error: 0.089551 degrees
    Fastest azimuth rate: 1.030 degrees a second

**The track** is a CSV with two or more rows and the columns `time`, `ra_deg` and `dec_deg`. Times are RFC 3339, in whole milliseconds, and rise strictly. Give apparent coordinates of date as seen from the site, not J2000. Between rows the target moves steadily along a great circle, so a star needs just two. Longitude is positive to the east.

**The controller** gets each batch as a `POST` to `/waypoints` under its URL:

    {"waypoints":[{"time_ms":1815620400000,"azimuth_deg":84.498311,"altitude_deg":75.392507}]}

It should move each axis at a steady rate from one waypoint to the next. Times count from 1970 in UTC. Azimuth runs from north through east, and carries on past 360 or below 0 instead of jumping. Any 2xx accepts a batch, unless the controller is seen to stop reading before the batch's end. A 429, or a 503 with `Retry-After`, puts it off, and it's sent again after the wait. `Retry-After` may give seconds, a date or a list of them, and a date goes by the controller's own clock if the answer has a `Date`.

**If the last answer asks for a wait,** `send` reports its outcome at once, and stays until the wait is over, so that your next run can't call too soon. It then exits with the code for that outcome. It says so on standard error:

    keyhole: the controller asked for a wait, so staying for 4s

| Exit code | Meaning |
|-|-|
| 0 | Done. For `send`, every batch was accepted |
| 1 | The target moves too fast to follow, even at a waypoint every millisecond. Nothing was sent |
| 2 | An option or the track is wrong. Nothing was sent |
| 3 | The named batch wasn't accepted. Those before it were |
| 4 | The named batch may have been accepted, so check the controller. Those before it were |
| Any other | The run was killed, its output was lost (101), or the pipe that it printed to was closed (141). Any number of batches may have been accepted, so check the controller |

## Limits
- **The tenth of a degree is on the sky, not on each axis.** Near the zenith the azimuth axis alone can be much further off while the target stays in view: 21° in the example above.
- **The reported error is the interpolation error alone.** The Earth's true turn can add up to 0.009°, which still leaves the mount within a tenth of a degree.
- **Don't follow a fast target across a leap second.** It's left out of the time between rows, so a satellite that moves a degree a second can be a degree off, with no warning.
- **Run only one `send` at a time for each controller.** Runs don't share the limit or the waits, and nothing is saved between them.
- **A batch in doubt is never sent again unasked.** The run stops there, with exit code 4.
- **`send` ends if its output is closed,** so `send … | head` can leave the controller with part of the track. A run that ends that way, or is killed, doesn't stay for a wait.

## What's proved, and what isn't
**Proved**
- The planner is given the file and the site that you name. Every row of the track is read, and each is joined to the next.
- Waypoint times rise strictly and lie within the track's span. The first and last are the times of its endpoints.
- `plan` prints one row for each waypoint, in order.
- The batches hold every waypoint once, in order, and none is longer than the batch size. A request's body is its whole batch, and the program makes no other requests.
- Batches are posted in order. One is posted again only if it's known not to have been taken.
- `send` exits with 0 only if each batch got a 2xx and wasn't seen to be cut off, with 1 or 2 only if nothing was sent, and with 3 only if the batch that it stopped at is known not to have been taken.
- Every post waits for a turn of its own from the rate limiter. At the start and after each post, the limiter is paused for `--per` divided by `--requests`, and for any wait that was read from the answer.
- Before `send` exits with one of the codes 0 to 4, it sleeps for any wait that was read, unless the limiter has given a turn since. It stays only once the stream has ended and any failure has been reported, and that doesn't change the exit code.

"Known not to have been taken" means that the request never left, or that the controller's status says so, as a 429 does. The proofs trust that status. They also trust a 2xx for a batch that reached the controller's machine, or that's 14 KB or less, since there's no telling whether the controller read it.

**Checked on every run**

For each pair of waypoints, the program works out a bound on the error at every instant between them, and refuses the track if that's over 0.09°. These things are proved about that check:
- No pair escapes it, and the plan's worst error is at least each pair's bound.
- The plan's worst error is at most 0.09°, which leaves room under a tenth of a degree for the Earth's true turn.
- A track is refused as too fast only if a move of one millisecond fails it.
- The stretches of the track that are looked up for a pair cover all of the time between them.

**Only tested**
- That the bound really covers the error, and that each waypoint points at the target from your site. No proof goes into the trigonometry. The argument for the bound is in src/interpolation.stet, and each of its terms has a test that needs it. Both commands are compared with a separate model of the sky from sites in every hemisphere. The plan is also compared with it on generated tracks and on passes through the zenith, and the angles with a textbook's example.
- That gaps are shorter near the keyhole, and that stars and satellites aren't refused, however close they come to the zenith.
- That all of a run's batches share one limiter, that requests really arrive no faster than the limit, that waits are read correctly and honored, that the outcome shows before a stay, and that a run with no wait left exits at once. Scripted controllers check this, and so does a real HTTP server.
- The timeout, trying again after a failure to connect, and not following redirects.
- The values that are read from each row, the address and the JSON's field names, the text of what's printed, including the worst error, the batch that's named and the line about staying, and which error gets exit code 1, 2 or 4.

**Neither**
- No real controller has been tried. The 0.009° that's allowed for the Earth's true turn is an assumption, which needs UTC to stay within 0.9 seconds of UT1.
