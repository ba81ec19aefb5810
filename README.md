# keyhole
keyhole helps an altitude-azimuth telescope mount follow a target that passes close to the zenith. Near that point, which is called the keyhole, the azimuth swings quickly, and a mount that moves straight between evenly spaced positions loses the target.

You give it a **track**, which lists where the target is among the stars, and your site. It works out a **plan**, which is a list of **waypoints** that each have a time, an azimuth and an altitude. They're packed closer where the azimuth swings, so that the mount stays within a tenth of a degree of the target, measured on the sky. `keyhole plan` prints the plan, and `keyhole send` streams it to the mount's controller over HTTP.

## A first plan
examples/vega.csv is a track for three hours of Vega:

    time,ra_deg,dec_deg
    2027-07-15T03:00:00Z,279.47,38.81
    2027-07-15T06:00:00Z,279.47,38.81

Build the program, and plan that track as it's seen from Washington:

    stet release -o out/keyhole
    out/keyhole plan examples/vega.csv --lat 38.92 --lon -77.07

It prints the waypoints as CSV. They're closest at about 04:15, when Vega is almost overhead.

    time,azimuth_deg,altitude_deg
    2027-07-15T03:00:00.000Z,84.498311,75.392507
    2027-07-15T04:00:04.480Z,90.994504,87.091004
    2027-07-15T04:12:01.280Z,100.593459,89.414325
    2027-07-15T04:14:33.856Z,144.317309,89.864629
    2027-07-15T04:16:12.160Z,245.554557,89.735176
    2027-07-15T04:21:33.696Z,265.633357,88.708419
    2027-07-15T04:48:11.136Z,271.645076,83.517684
    2027-07-15T06:00:00.000Z,278.047710,69.570524

It also prints a summary on standard error:

    Waypoints: 8
    Worst expected error: 0.089551 degrees
    Fastest azimuth rate: 1.030 degrees a second

## Giving it your own track
A track is a CSV file with two or more rows and the columns `time`, `ra_deg` and `dec_deg`. Times are in RFC 3339 form, in whole milliseconds, and rise strictly. Between rows the target moves steadily along a great circle, so a star needs just two. Latitude is positive to the north, and longitude to the east.

**Precession, parallax and refraction aren't applied.** So give apparent coordinates of date as seen from your site, and not J2000. Refraction alone is over a tenth of a degree below about 9° of altitude, and the reported error leaves it out.

Give each option once. One that's given twice is refused, even with the same value, so a stray option can't override a limit that your script holds.

## Sending a plan to the mount
`send` splits the plan into **batches**, and sends one in each request. This command is for a controller that listens on port 8080, and takes 3 waypoints in a request and 2 requests a second:

    out/keyhole send examples/vega.csv --lat 38.92 --lon -77.07 \
      --mount http://localhost:8080 --batch-size 3 --requests 2 --per 1s

It prints the same summary on standard output, and then a line as each batch is accepted:

    Batch 1 of 3 accepted
    Batch 2 of 3 accepted
    Batch 3 of 3 accepted

The controller gets each batch as a `POST` to `/waypoints` under its URL. A batch of one waypoint looks like this:

    {"waypoints":[{"time_ms":1815620400000,"azimuth_deg":84.498311,"altitude_deg":75.392507}]}

The controller should move each axis at a steady rate from one waypoint to the next. Times count from 1970 in UTC. Azimuth runs from north through east, and carries on past 360 or below 0 instead of jumping. Any 2xx status accepts a batch, unless the controller is seen to stop reading before the batch's end.

| Exit code | Meaning |
|-|-|
| 0 | The run succeeded. For `send`, every batch was accepted. |
| 1 | The track doesn't fit your mount's limits, or the target moves too fast to follow even at a waypoint every millisecond. Nothing was sent. |
| 2 | An option is wrong or repeated, or the track is wrong. Nothing was sent. |
| 3 | The named batch wasn't accepted. Those before it were. |
| 4 | The named batch may have been accepted, so check the controller. Those before it were. |
| Any other | The run was killed, its output was lost (101), or the pipe that it printed to was closed (141). Any number of batches may have been accepted, so check the controller. |

## Fewer decimal places
Angles have six decimal places. For a controller that won't take that many, give either command `--decimals N`, from 1 to 6. Each angle is rounded to the nearest with N places, and is printed and sent with exactly that many, trailing zeros included. For tenths:

    out/keyhole plan examples/vega.csv --lat 38.92 --lon -77.07 --decimals 1

    time,azimuth_deg,altitude_deg
    2027-07-15T03:00:00.000Z,84.5,75.4
    2027-07-15T04:00:04.480Z,91.0,87.1
    2027-07-15T04:12:01.280Z,100.6,89.4
    2027-07-15T04:14:34.880Z,145.5,89.9
    2027-07-15T04:16:07.040Z,244.0,89.8
    2027-07-15T04:21:08.096Z,265.3,88.8
    2027-07-15T04:45:50.848Z,271.4,84.0
    2027-07-15T06:00:00.000Z,278.0,69.6

The waypoints are rounded as they're chosen, so the mount still stays within a tenth of a degree, and the reported error counts the rounding. Their times and their number can differ from those with six places, so preview a `send` with the same `--decimals`.

Your mount's limits judge the rounded angles too. An altitude of 52.39 goes out as 52.4, which is past `--max-alt 52.395`, so that track is refused.

## Keeping within your mount
Both commands take these options. Each is a number with up to six decimal places, and a minimum has to be below its maximum. They apply to the angles and times exactly as they're printed and sent, and reaching one is allowed.

| Options | What they limit | Allowed | If left out |
|-|-|-|-|
| `--max-az-rate`, `--max-alt-rate` | That axis's degrees a second, either way | Over 0 | No limit |
| `--min-az`, `--max-az` | The azimuth's travel, as its cables allow | -720 to 720 | No limit |
| `--min-alt`, `--max-alt` | The altitude axis's travel | -90 to 180 | -90 and 90 |

Acceleration, and the slew to the first waypoint, remain the controller's business.

### How a plan is fitted
The **plain plan** is the one that you get with no limits and the same `--decimals`. It's used as it is if it keeps all your limits. Otherwise it's fitted in these ways, which combine:
- If the azimuth is too fast, the plan is **eased**. The swing past the zenith then starts early and ends late, so the waypoint in its middle may be off the target. The error on every move is still held to 0.09°, and the reported error counts that offset.
- To suit the cables, the plan is **unwound**, which adds the same whole number of turns to every azimuth. Of the numbers that fit, it takes the one that starts nearest 180, and the lower on a tie.
- A plan is **upright** if its altitudes are 90 or less, as they are at first. If no upright plan fits, it's **flipped**, so that the mount goes over the top, which needs a `--max-alt` over 90. Each azimuth gains 180, each altitude is taken from 180, and the turns are chosen as above.

From a little south of Washington, Vega passes 0.01° north of the zenith. The plain plan swings at 2.6° a second, and runs past north. This command is for a slower mount that has a stop there, and its plan is both eased and flipped:

    out/keyhole plan examples/vega.csv --lat 38.8 --lon -77.07 \
      --max-az-rate 2 --max-alt-rate 2 --min-az 0 --max-az 360 --max-alt 180

Its summary is:

    Waypoints: 7
    Worst expected error: 0.089973 degrees
    Fastest azimuth rate: 2.000 degrees a second
    Note: the mount goes over the top

### When a track doesn't fit
Without `--max-alt 180`, nothing fits in that example, so the program prints no waypoint and exits with 1:

    keyhole: the track doesn't fit the mount: at 2027-07-15T04:42:02.091Z it needs --min-az -87.764236

The message gives one option that's in the upright plan's way, a value that's enough for it, and when that's needed. Rates are judged first, then altitude, then the azimuth before any unwinding. Another option may be in the way too. A smaller change may also do, since the value doesn't count on more easing, unwinding or flipping.

These tracks are refused, and are never cut short:
- A track whose altitude changes too fast, since only the azimuth is eased.
- A track whose azimuth is too fast even with a swing that's eased. That's most satellites that outrun the mount, and a star straight overhead for a mount that's much under 2° a second.
- A track that's too fast at the zenith, and starts or ends too near it for the whole swing.
- A track that leaves the travel of either axis, both upright and flipped, whatever the turns. A plan never flips or unwinds partway, and isn't bent to stay inside a stop.
- A track that's so short that a single rounded step is too fast, even for a star. With tenths, at 2° a second, that's under 50 milliseconds.
- A track that's too fast for any mount, even at a waypoint every millisecond, once its angles are rounded. Its message names no option.

### Which stars are always followed
With both rates at 2 or more and no other limit, any star above the horizon is followed, if its track starts and ends at least half a degree from the zenith. That covers these listings:
- The same position in every row, however many rows there are.
- A position that changes once, by a hundredth of a degree or less in each coordinate, as when its last digit rounds the other way. The track can have up to ten rows a second, and has to last 2 seconds or more.

A listing that changes more often, or by more, as a noisy one does, may be refused. So may a track of under 2 seconds whose position jumps. Giving the star as two rows with one position avoids both.

## Waits and late batches
The lines in this section go to standard error.

### Keeping to the request limit
The **spacing** is `--per` divided by `--requests`. Every request waits that long, even the first. If the spacing is 5 seconds or more, `send` says so once, as it begins:

    keyhole: keeping to the controller's limit, so waiting 5s before each request

### When the controller asks for a wait
The controller can ask for a **wait** with a `Retry-After` header in any answer. That may give seconds, a date or a list of them, and a date goes by the controller's own clock if the answer has a `Date`. A 429, or a 503 with a `Retry-After` that can be read, also puts the batch off, and it's sent again after the wait. Every wait over 0 is announced as it begins, with the first of these lines if the batch was put off, and the second if it was accepted:

    keyhole: the controller is busy, so waiting 2s
    keyhole: the controller asked for a wait, so waiting 30s

If a run's last answer asks for a wait, `send` reports its outcome at once, and then **stays**. That means that it doesn't exit until the wait is over, so that your next run can't call too soon. Staying doesn't change the exit code.

    keyhole: the controller asked for a wait, so staying for 4s

### When a wait can't be read
A wait that can't be read counts as 10 seconds, even if the controller meant more, and a line says that `send` "couldn't read the wait". That happens in two cases:
- An answer has a `Retry-After` with no value in it that can be read, such as `3s`, or a date that ends in `+0000` and not `GMT`.
- A 429 or a 503 has no headers, or none that can be read. None can if they break off, give an invalid length, are over 256 KB or 1,024 in number, or have a `Transfer-Encoding` other than a single `chunked`. With any other status, such an answer names no wait at all.

In both cases, a 429 still waits at least one `--per`, and a 503 stops the run, which then stays.

### When a batch is late
A batch is **late** if it's accepted, by this machine's clock, after the mount should have set off for its first waypoint. That's the time of the waypoint before, or the track's start for batch 1. A batch counts as accepted when its answer ends, or when the request times out if a 2xx's body never does. So a controller that answers in time but holds back its body can have a batch called late.

A late batch is sent all the same, and the exit code doesn't change, but `send` says so as each is accepted:

    keyhole: batch 6 of 12 was late, so the mount may be off the target

## What to watch for
- **The tenth of a degree is on the sky, not on each axis.** Near the zenith the azimuth axis alone can be much further off while the target stays in view. In the first example, it's over 21° off.
- **The reported error is the interpolation error alone.** The program uses mean sidereal time and takes UTC for UT1, so the Earth's true turn can add up to 0.009°, which still leaves the mount within a tenth of a degree.
- **Don't follow a fast target across a leap second.** It's left out of the time between rows, so a satellite that moves a degree a second can be a degree off, with no warning.
- **Run only one `send` at a time for each controller.** Runs don't share the limit or the waits, and nothing is saved between them.
- **A batch in doubt is never sent again unasked.** The run stops there, with exit code 4.
- **`send` ends if its output is closed,** so `send … | head` can leave the controller with part of the track. A run that ends that way, or is killed, doesn't stay for a wait.

## What's proved, and what isn't
The compiler checks a proof for every possible input. A test only tries some.

### Proved
These things are proved about the plan:
- The planner is given the file, the site, the limits and the number of decimal places that you name. Every row of the track is read, and each is joined to the next.
- Waypoint times rise strictly and lie within the track's span. The first and last are the times of its endpoints.
- No angle in the plan has more decimal places than you asked for, however it was fitted.
- The plan never goes past one of your limits, at a waypoint or on a steady move between two. That's checked on every run, and the check is proved to be exact.
- The planner uses the plain plan unchanged if it keeps your limits, and never refuses a track if that plan would keep them unwound or flipped.
- A plan is eased only if the plain one's azimuth is too fast. It's flipped only if no turns fit the upright one. All of its waypoints get the same turns and the same flip, and the turns are the ones described above.
- When a track doesn't fit, the planner names a limit that the upright plan breaks, and a value for it that would be enough.

These are proved about printing and sending:
- `plan` prints one row for each waypoint, in order.
- The batches hold every waypoint once, in order, and none is longer than the batch size. Each request carries one whole batch, and the program makes no other requests.
- Batches are posted in order. One is posted again only if it's known not to have been taken.
- `send` exits with 0 only if each batch got a 2xx and wasn't seen to be cut off, with 1 or 2 only if nothing was sent, and with 3 only if the batch that it stopped at is known not to have been taken.
- A batch that's accepted after the time that was worked out for it is reported as late before `send` goes on, and no other is. That it's the right time, and that the clock is read as the answer ends, is only tested.
- Every request waits its turn at a rate limiter. At the start and after each request, the limiter is told to pause for the spacing, and for any wait that the answer counts as asking for.
- A 429, or an answer in which a `Retry-After` is seen, always counts as asking for a wait. With a `Retry-After`, that's a value that was read from it, or else at least 10 seconds.
- If the last answer counts as asking for a wait, `send` stays for it before it exits with a code from 0 to 4. It reports any failure first, and staying doesn't change the code.

**These proofs stop short of the text that you and the controller see.** The function that writes an angle is proved to give exactly the places that you asked for, lose no digit, and use a minus sign only below zero. That each row and request is written with it, with each angle in its right place, is only tested.

**They also take the controller at its word.** "Known not to have been taken" means that the request never left, or that the controller's status says so, as a 429 does. A 2xx counts even if the controller never read the batch, unless the batch is over 14 KB and is cut off on its way.

### Checked on every run
For each pair of waypoints, the program works out a bound on the error at every instant between them, from their rounded angles, and won't use a plan if that's over 0.09°. It does so for the upright plan, eased or not, since unwinding and flipping don't change where the mount points. These things are proved about that check:
- Every pair is checked, and the plan's worst error is at least each pair's bound.
- The plan's worst error is at most 0.09°, which leaves room under a tenth of a degree for the Earth's true turn.
- A track is refused as too fast for any mount only if a move of one millisecond fails it.
- For each pair, it looks up every stretch of the track between the two waypoints.

### Only tested
No proof goes into the trigonometry, so **where the mount points** is tested against a separate model of the sky.

| Rule | How it's tested |
|-|-|
| The bound really covers the error. | Plans are compared with the model on generated tracks and on passes through the zenith. The argument for the bound is in src/interpolation.stet, and each of its terms has a test that needs it. |
| Each waypoint points at the target from your site, flipped or not, apart from the middle of an eased swing. | Both commands are compared with the model from sites in every hemisphere, and the angles with a textbook's example. |
| Each angle is rounded to the nearest. | It's compared with the model, and tried with every number of places. |
| Gaps are shorter near the keyhole. | A star and a satellite are tried. |

These rules are about **which tracks get a plan**.

| Rule | How it's tested |
|-|-|
| A valid track is accepted, and the commands don't refuse one that the planner can follow. | Examples and generated tracks are run through the command. |
| With no limits, stars and satellites aren't refused, however close they come to the zenith. | They're tried from straight overhead to 3° away. |
| Easing follows every star at 2° a second. | It's tried on generated sites, starts, rates and distances from the zenith, with one, two and six places, and compared with the model. |
| Easing follows a star whose listed position changes once. | The change is tried at each second around the swing, and on generated stars. |
| Very short moves are avoided with fewer than six places, and on a second try at easing. | Examples check the exact waypoints, or the rates. |
| Limits are judged in order, and taking each refusal's advice leads to a plan. | Generated tracks and mounts are tried. |

These rules are about **the controller**. Scripted controllers check each of them, and a real HTTP server checks the main ones too.

| Subject | Rule |
|-|-|
| Digits | `send` sends the very digits that `plan` prints, with every number of places. |
| Requests | Each request goes to the right address, and its JSON has the right field names. |
| The request limit | All of a run's batches share one limiter, and requests really arrive no faster than the limit. |
| Waits | Waits are read correctly and honored, and just the right ones count as 10 seconds. |
| Announcements | Each wait and a long spacing are announced as they begin. |
| Staying | The outcome shows before a stay, and a run with no wait left exits at once. |
| Late batches | Each batch is judged against the right time, as its answer ends. |
| Timeouts | A request times out after 10 seconds. |
| Reconnecting | A failure to connect is tried again. |
| Redirects | A redirect isn't followed. |

Examples check these rules about **what's read and printed**.

| Subject | Rule |
|-|-|
| Input | The right values are read from each row and each option. |
| Repeats | No option can be given twice. |
| The plan | The rows and the summary have the right text, including the worst error. |
| Refusals | A refusal has the right time and words. |
| Messages from `send` | The right batch is named, and the lines about waits and late batches have the right words. |
| Exit codes | Each error gets the right one of 1, 2 and 4. |

### Neither proved nor tested
No real controller has been tried. The 0.009° that's allowed for the Earth's true turn is an assumption, which needs UTC to stay within 0.9 seconds of UT1.

## Finding your way around the code
src/main.stet reads the command line, and joins these modules in src/.

| Job | Modules |
|-|-|
| Finding the target | `track` reads the CSV, and `sky` turns it into directions from the site. |
| Choosing waypoints | `plan` makes the plain plan, with the bound on the error from `interpolation`. `report` prints it. |
| Fitting the mount | `mount_limits` judges a plan, `ease` eases it, and `fit` unwinds or flips it. |
| Sending | `mount` streams what `batches` splits. `requests` posts a batch, `answers` decides what its answer leads to, and `retry_after` reads the wait. `pace` holds back the next request, and `news` words the lines about all that. |

To check a change, run `stet prove --thorough` and `stet test --thorough --scripts`. NOTES.md has the rules that must always hold, and the finer ones that aren't given here.
