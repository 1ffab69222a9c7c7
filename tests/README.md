# Where a test belongs
| To check | Write it in |
|-|-|
| A rule, on a case that's worked by hand | The file in tests/ that's named for its topic, such as floors.tests |
| That some input is refused, or the words for it | tests/refusals.tests, whatever the topic |
| A rule on drawn input, against the slow model or by a law | tests/drawn/ |
| That a large input doesn't run out of time | tests/speed/ |
| That one large input takes about as long as another | test/speed.stet |
| A private piece of the search, or how many steps it takes | The .tests file beside it in search/ |

tests/ and test/ are both Stet's names. `stet test` runs the .tests files, in a sandbox whose clock
is simulated, so they can't time anything. A file in test/ is a program of its own with a real
clock, which only `stet test --scripts` runs. bench/main.stet prints timings, and checks nothing.

Make records with records.stet, and write outcomes out with helpers.tests. The slow model in
drawn/model.tests calls none of the package's functions, and has to stay that way.
