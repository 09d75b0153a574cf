# Speed
Build and run a benchmark from the package's folder, as in
`stet build bench/trial.stet -o tmp/trial && tmp/trial`. These times are from four shared Xeon cores with
AVX-512, where a run can be a third quicker or slower.

## A trial of rule changes
trial.stet times 20 rule changes on ten million signups with 20 facts each.

| | Time |
|-|-:|
| Filling the history, a signup at a time | 540 ms |
| Choosing thresholds, each time | 13 ms |
| Comparing two policies, each time | 32 ms |
| Reading both assessments of 16,000 changed customers | 7 ms |
| Assessing the whole batch | 21 ms |
| Reading all of its assessments by `get` | 530 ms |
| Or all of its decisions and reasons by `each_reason` | 135 ms |
| Assessing a million signups one at a time | 350 ms |

The trial peaks at 430 MB. A batch stores each fact in as many bits as the spread of its values needs
among 512 signups in a row, such as 10 for values below 1,000, and at most 32. Its scores take 7 bytes a
signup, or 10 if the card has over 256 rows. A comparison has two sets, and counts both cards' rows.

A single signup is quickest if its facts are in the card's order. Choosing thresholds takes about 200 ms
if the card has more than some 150,000 possible scores. `each_reason` takes 3 to 6 ns more a signup if the
number of reasons varies at random, since the processor can't then predict how often to call the closure.

simd_check.stet checks SIMD against a plain version, which takes about 30 times as long on one core.

## Days
days.stet times ten million such signups over 365 days.

| | Days in order | Days shuffled |
|-|-:|-:|
| Filling the history, a signup at a time | 600 ms | 600 ms |
| Choosing thresholds for each day | 150 ms | 190 ms |
| Reporting the workload | 110 ms | 140 ms |
| Fitting all ten million as one batch | 28 ms | 28 ms |

A day takes 8 bytes a signup, and a history with no days stores none. If all ten million have different
days, choosing takes 1.6 s and the workload 3 s, and the run peaks at 1.6 GB.

## Many ranges
A fact's time in a batch grows in step with its ranges up to about a hundred, and only slowly after that.
So however many it has, a large batch is quicker than assessing its signups singly, even on one core, and
comparing takes less than twice as long. ranges.stet times a million signups on a card whose one
fact has 60,000 ranges.

| | One core | Four cores |
|-|-:|-:|
| Assessing them one at a time, on one core | 250 ms | |
| Assessing the batch | 38 ms | 21 ms |
| Comparing two policies | 115 ms | 55 ms |
| Choosing thresholds | 15 ms | 6 ms |
| Choosing thresholds for each day | 36 ms | 23 ms |
| Fitting | 15 ms | 8 ms |
| Reporting the workload | 22 ms | 17 ms |

Each call first prepares the card's rows, which for so many takes up to 6 ms, or 20 ms in a comparison.
So a small batch on such a card is slower than assessing its signups singly.
