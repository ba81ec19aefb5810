# keyhole
Follows a target past the zenith with an altitude-azimuth telescope mount. It turns a track into waypoints, packs them closer where the azimuth swings, and streams them to the mount's controller within its request limit. Between waypoints, the mount stays within a tenth of a degree of the target, measured on the sky.

## Running it
Build it with `stet release -o out/keyhole`. To see the waypoints for Vega passing over Washington, as CSV:

    out/keyhole plan examples/vega.csv --lat 38.92 --lon -77.07

To send them to a controller that takes 3 waypoints in a request, and 2 requests a second:

    out/keyhole send examples/vega.csv --lat 38.92 --lon -77.07 \
      --mount http://localhost:8080 --batch-size 3 --requests 2 --per 1s

Both report what to expect, `plan` on standard error:

    Waypoints: 8
    Worst expected error: 0.089551 degrees
    Fastest azimuth rate: 1.030 degrees a second

**Give each option once.** One that's given twice is refused, even with the same value, so a stray option can't override a limit that your script holds.

**The track** is a CSV with two or more rows and the columns `time`, `ra_deg` and `dec_deg`. Times are RFC 3339, in whole milliseconds, and rise strictly. Give apparent coordinates of date as seen from the site, not J2000. Between rows the target moves steadily along a great circle, so a star needs just two. Longitude is positive to the east.

**The controller** gets each batch as a `POST` to `/waypoints` under its URL:

    {"waypoints":[{"time_ms":1815620400000,"azimuth_deg":84.498311,"altitude_deg":75.392507}]}

It should move each axis at a steady rate from one waypoint to the next. Times count from 1970 in UTC. Azimuth runs from north through east, and carries on past 360 or below 0 instead of jumping. Any 2xx accepts a batch, unless the controller is seen to stop reading before the batch's end. A 429, or a 503 with a `Retry-After` that can be read, puts it off, and it's sent again after the wait. `Retry-After` may give seconds, a date or a list of them, and a date goes by the controller's own clock if the answer has a `Date`.

**A batch is late** if it's accepted, by this machine's clock, after the mount should have set off for its first waypoint. That's the time of the waypoint before, or the track's start for batch 1. A batch counts as accepted when its answer ends, or when the request times out if a 2xx's body never does. A late batch is sent all the same, and the exit code doesn't change, but `send` says so on standard error as each is accepted:

    keyhole: batch 6 of 12 was late, so the mount may be off the target

**Pauses are announced** on standard error as they begin. That's every wait over 0 that the controller asks for, and once in a run, the spacing of `--per` divided by `--requests` if that's 5 seconds or more. Even the first request waits for the spacing.

    keyhole: keeping to the controller's limit, so waiting 5s before each request
    keyhole: the controller asked for a wait, so waiting 30s

**A wait that can't be read counts as 10 seconds,** and a line on standard error says that `send` "couldn't read the wait". That's so for:
- Any answer that has a `Retry-After` with no value in it that can be read, such as `3s`, or a date that ends in `+0000` and not `GMT`.
- A 429 or 503 that has no headers, or none that can be read. None can if they break off, give an invalid length, are over 256 KB or 1,024 in number, or have a `Transfer-Encoding` other than a single `chunked`.

Such a 429 still waits at least one `--per`. Such a 503 stops the run, and `send` then stays.

**If the last answer asks for a wait,** `send` reports its outcome at once, and stays until the wait is over, so that your next run can't call too soon. It then exits with the code for that outcome. It says so on standard error:

    keyhole: the controller asked for a wait, so staying for 4s

| Exit code | Meaning |
|-|-|
| 0 | Done. For `send`, every batch was accepted |
| 1 | The track doesn't fit your mount's limits, or the target moves too fast to follow even at a waypoint every millisecond. Nothing was sent |
| 2 | An option is wrong or repeated, or the track is wrong. Nothing was sent |
| 3 | The named batch wasn't accepted. Those before it were |
| 4 | The named batch may have been accepted, so check the controller. Those before it were |
| Any other | The run was killed, its output was lost (101), or the pipe that it printed to was closed (141). Any number of batches may have been accepted, so check the controller |

## Fewer decimal places
Angles have six decimal places. For a controller that won't take that many, give either command `--decimals N`, from 1 to 6. Each angle is rounded to the nearest with N places, and is printed and sent with exactly that many, trailing zeros included. For tenths:

    out/keyhole plan examples/vega.csv --lat 38.92 --lon -77.07 --decimals 1

    time,azimuth_deg,altitude_deg
    2027-07-15T03:00:00.000Z,84.5,75.4
    2027-07-15T04:00:04.480Z,91.0,87.1
    2027-07-15T04:12:01.280Z,100.6,89.4
    2027-07-15T04:14:34.880Z,145.5,89.9
    2027-07-15T04:16:07.040Z,244.0,89.8
    2027-07-15T04:21:08.096Z,265.3,88.8
    2027-07-15T04:45:50.848Z,271.4,84.0
    2027-07-15T06:00:00.000Z,278.0,69.6

The waypoints are rounded as they're chosen, so the mount still stays within a tenth of a degree, and the reported error counts the rounding. Their times and their number can differ from those with six places, so preview a `send` with the same `--decimals`.

Your mount's limits judge the rounded angles too. An altitude of 52.39 goes out as 52.4, which is past `--max-alt 52.395`, so that track is refused.

## Keeping within your mount
Both commands take these options. Each is a number with up to six decimal places, and a minimum has to be below its maximum. They apply to the angles and times exactly as they're printed and sent, and reaching one is allowed.

| Options | What they limit | Allowed | If left out |
|-|-|-|-|
| `--max-az-rate`, `--max-alt-rate` | That axis's degrees a second, either way | Over 0 | No limit |
| `--min-az`, `--max-az` | The azimuth's travel, as its cables allow | -720 to 720 | No limit |
| `--min-alt`, `--max-alt` | The altitude axis's travel | -90 to 180 | -90 and 90 |

**Acceleration, and the slew to the first waypoint, remain the controller's business.**

The plain plan, which is the one that you get with no limits and the same `--decimals`, is used if it keeps them all. Otherwise it's fitted in these ways, which combine:
- **The swing is eased** if the azimuth is too fast. It starts early and ends late, so the waypoint in its middle may be off the target. Every move is still held to 0.09°, and the reported error counts that offset.
- **The cables are unwound,** by adding the same whole number of turns to every azimuth. Of the numbers that fit, it takes the one that starts nearest 180, and the lower on a tie.
- **The mount goes over the top** if no upright plan fits, which needs a `--max-alt` over 90. Each azimuth gains 180, each altitude is taken from 180, and the turns are chosen as above.

From a little south of Washington, Vega passes 0.01° north of the zenith. The plain plan swings at 2.6° a second, and runs past north. For a slower mount that has a stop there:

    out/keyhole plan examples/vega.csv --lat 38.8 --lon -77.07 \
      --max-az-rate 2 --max-alt-rate 2 --min-az 0 --max-az 360 --max-alt 180

    Waypoints: 7
    Worst expected error: 0.089973 degrees
    Fastest azimuth rate: 2.000 degrees a second
    Note: the mount goes over the top

Without `--max-alt 180` nothing fits, so it prints no waypoint and exits with 1:

    keyhole: the track doesn't fit the mount: at 2027-07-15T04:42:02.091Z it needs --min-az -87.764236

That's one option in the upright plan's way, a value that's enough for it, and when that's needed. Rates are judged first, then altitude, then the azimuth before any unwinding. Another option may be in the way too. A smaller change may also do, since the value doesn't count on more easing, unwinding or flipping.

With both rates at 2 or more and no other limit, any star above the horizon is followed, if its track starts and ends at least half a degree from the zenith. That covers these listings:
- The same position in every row, however many rows there are.
- A position that changes once, by a hundredth of a degree or less in each coordinate, as when its last digit rounds the other way. The track can have up to ten rows a second, and has to last 2 seconds or more.

A listing that changes more often, or by more, as a noisy one does, may be refused. So may a track of under 2 seconds whose position jumps. Giving the star as two rows with one position avoids both.

**These tracks are still refused,** and are never cut short:
- One whose altitude changes too fast, since only the azimuth is eased.
- One whose azimuth is too fast even with a swing that's eased. That's most satellites that outrun the mount, and a star straight overhead for a mount that's much under 2° a second.
- One that's too fast at the zenith, and starts or ends too near it for the whole swing.
- One that leaves the travel of either axis, both upright and flipped, whatever the turns. A plan never flips or unwinds partway, and isn't bent to stay inside a stop.
- One that's so short that a single rounded step is too fast, even for a star. With tenths, at 2° a second, that's under 50 milliseconds.
- One that's too fast for any mount, even at a waypoint every millisecond, once its angles are rounded. Its message names no option.

## Limits
- **Precession, parallax and refraction aren't applied.** Refraction alone is over a tenth of a degree below about 9° of altitude.
- **The tenth of a degree is on the sky, not on each axis.** Near the zenith the azimuth axis alone can be much further off while the target stays in view: 21° in the example above.
- **The reported error is the interpolation error alone.** The program uses mean sidereal time and takes UTC for UT1, so the Earth's true turn can add up to 0.009°, which still leaves the mount within a tenth of a degree.
- **Don't follow a fast target across a leap second.** It's left out of the time between rows, so a satellite that moves a degree a second can be a degree off, with no warning.
- **Run only one `send` at a time for each controller.** Runs don't share the limit or the waits, and nothing is saved between them.
- **A wait that can't be read may be cut short.** It counts as 10 seconds even if the controller meant more. An answer with no readable header names no wait at all, unless it's a 429 or a 503.
- **A batch in doubt is never sent again unasked.** The run stops there, with exit code 4.
- **`send` ends if its output is closed,** so `send … | head` can leave the controller with part of the track. A run that ends that way, or is killed, doesn't stay for a wait.

## What's proved, and what isn't
**Proved**

The plan:
- The planner is given the file, the site, the limits and the number of decimal places that you name. Every row of the track is read, and each is joined to the next.
- Waypoint times rise strictly and lie within the track's span. The first and last are the times of its endpoints.
- No angle in the plan has more decimal places than you asked for, however it was fitted.
- The plan never goes past one of your limits, at a waypoint or on a steady move between two. That's checked on every run, and the check is proved to be exact.
- The planner uses the plain plan unchanged if it keeps your limits, and never refuses a track if that plan would keep them unwound or flipped.
- A plan is eased only if the plain one's azimuth is too fast. It's flipped only if no turns fit the upright one. All of its waypoints get the same turns and the same flip, and the turns are the ones described above.
- When a track doesn't fit, the planner names a limit that the upright plan breaks, and a value for it that would be enough.

Printing and sending:
- `plan` prints one row for each waypoint, in order.
- The batches hold every waypoint once, in order, and none is longer than the batch size. Each request carries one whole batch, and the program makes no other requests.
- Batches are posted in order. One is posted again only if it's known not to have been taken.
- `send` exits with 0 only if each batch got a 2xx and wasn't seen to be cut off, with 1 or 2 only if nothing was sent, and with 3 only if the batch that it stopped at is known not to have been taken.
- A batch that's accepted after the time that was worked out for it is reported as late before `send` goes on, and no other is. That it's the right time, and that the clock is read as the answer ends, is only tested.
- Every request waits its turn at a rate limiter. At the start and after each request, the limiter is told to pause for `--per` divided by `--requests`, and for any wait that the answer counts as asking for.
- A 429, or an answer in which a `Retry-After` is seen, always counts as asking for a wait. With a `Retry-After`, that's a value that was read from it, or else at least 10 seconds.
- If the last answer counts as asking for a wait, `send` stays for it before it exits with a code from 0 to 4. It reports any failure first, and staying doesn't change the code.

**These proofs stop short of the text that you and the controller see.** The function that writes an angle is proved to give exactly the places that you asked for, lose no digit, and use a minus sign only below zero. That each row and request is written with it, with each angle in its right place, is only tested.

**They also take the controller at its word.** "Known not to have been taken" means that the request never left, or that the controller's status says so, as a 429 does. A 2xx counts even if the controller never read the batch, unless the batch is over 14 KB and is cut off on its way.

**Checked on every run**

For each pair of waypoints, the program works out a bound on the error at every instant between them, from their rounded angles, and won't use a plan if that's over 0.09°. It does so for the upright plan, eased or not, since unwinding and flipping don't change where the mount points. These things are proved about that check:
- Every pair is checked, and the plan's worst error is at least each pair's bound.
- The plan's worst error is at most 0.09°, which leaves room under a tenth of a degree for the Earth's true turn.
- A track is refused as too fast for any mount only if a move of one millisecond fails it.
- For each pair, it looks up every stretch of the track between the two waypoints.

**Only tested**
- That the bound really covers the error, and that each waypoint points at the target from your site, flipped or not, apart from the middle of an eased swing. No proof goes into the trigonometry. The argument for the bound is in src/interpolation.stet, and each of its terms has a test that needs it. Both commands are compared with a separate model of the sky from sites in every hemisphere. The plan is also compared with it on generated tracks and on passes through the zenith, and the angles with a textbook's example.
- That each angle is rounded to the nearest, and that `send` sends the very digits that `plan` prints. Both are tried with every number of places.
- That a valid track is accepted, and that the commands don't refuse one that the planner can follow.
- That gaps are shorter near the keyhole, and that stars and satellites aren't refused when there are no limits, however close they come to the zenith.
- That easing follows every star at 2° a second. It's tried on drawn sites, starts, rates and distances from the zenith, with one, two and six places, and compared with the model. Stars whose position changes once are tried too, with the change at each second around the swing.
- The order in which limits are judged, the time and the words in a refusal, and that taking each refusal's advice leads to a plan.
- That all of a run's batches share one limiter, that requests really arrive no faster than the limit, that waits are read correctly and honored, which ones count as 10 seconds, that pauses are announced, that the outcome shows before a stay, and that a run with no wait left exits at once. Scripted controllers check this, and so does a real HTTP server.
- The timeout, trying again after a failure to connect, and not following redirects.
- The values that are read from each row and each option, that no option can be repeated, the address and the JSON's field names, the text of what's printed, including the worst error, the batch that's named and the lines about waits and late batches, and which error gets exit code 1, 2 or 4.

**Neither**
- No real controller has been tried. The 0.009° that's allowed for the Earth's true turn is an assumption, which needs UTC to stay within 0.9 seconds of UT1.
