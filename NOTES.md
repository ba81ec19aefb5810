# Notes

## Open questions
- **Is the tenth of a degree measured on the sky, or on each axis?** It's taken as the angle on the sky between where the mount points and where the target is. Close to the zenith the azimuth axis alone can be further off than that while the target stays in view. Through the zenith itself the azimuth jumps by 180°, so no waypoints could hold that axis to a tenth of a degree.
- **What is the controller's interface?** SPEC.md names none, so README.md defines a small one. Nothing says that a controller can recognize a repeat, so a batch that it may have taken is never sent again, and the run stops there.
- **What is a track?** It's taken as timed right ascensions and declinations, and "the true path" as the great circle from each to the next.

## Rules that must always hold
1. Between waypoints, my telescope never points more than a tenth of a degree from the target.
2. The worst error that I'm told to expect is never less than the real one.
3. Waypoint times are whole milliseconds that rise strictly, from my track's first point to its last.
4. The controller gets every waypoint once, in order, in batches no longer than its batch size.
5. The controller is never called faster than its limit allows, nor during a wait that it asked for.
6. I'm never told that a track was sent unless the controller accepted all of it.
