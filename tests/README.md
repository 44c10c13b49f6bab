# Where the tests are
A subject's tests have its name. Most are in tests/, and `stet test` runs those.

A script in test/ is for what only a built program shows, such as millions of keys or the memory that the system sees. `stet test --scripts` runs every program that's directly in that folder.

| Subject | In tests/ | In test/ |
|-|-|-|
| What `put`, `get`, `peek` and `remove` answer | answers.tests | |
| Keys that collide, and seeds | collisions.tests | |
| Growing and shrinking | resize.tests | resize.stet |
| What `most_work` counts | work.tests | |
| Scans | scan.tests | |
| Snapshots | snapshot.tests | snapshot.stet |
| Clearing | clear.tests | clear.stet |
| Freeing a closed snapshot or a cleared level | freeing.tests | freeing.sh and freeing_drawn.sh, which run the games in tests/freeing/ |
| All of the calls together, beside a slow model | plain.tests | |

A test of a scan, a snapshot or a clearing goes with that subject, even if it's about work or resizing. What happens to the memory afterward goes with freeing.

A test of just one module in parts/ goes beside that module, as in parts/slots.tests.

These files have helpers, and no tests:
- tests/helpers.tests makes keys and maps, and reads scans and snapshots.
- gradualmap.tests lets a test reach the map's private fields.
- bench/measure.stet reads the time and the peak memory, for scripts and benchmarks.

The model in plain.tests shares no code with the map, so that one slip can't change both. Keep it that way.
