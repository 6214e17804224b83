Recording: 30 frames, drawn in 6.33 ms on average
Display: 100 Hz (a refresh every 10.00 ms), 1920x1080, 4 bytes a pixel

arrangement                   delay     worst    freeze   judder    repeated   limit
double buffer              13.33 ms  20.00 ms  20.00 ms  6.55 ms  9 (23.08%)  missed
queue                      18.28 ms  20.00 ms  10.00 ms  3.39 ms   0 (0.00%)  missed
mailbox                     7.21 ms  16.00 ms  20.00 ms  5.62 ms  4 (22.23%)  missed
double buffer, late start  13.30 ms  20.00 ms  20.00 ms  6.62 ms  9 (23.08%)  missed
queue, late start          13.62 ms  20.00 ms  10.00 ms  3.21 ms   0 (0.00%)  missed

arrangement                shown  discarded  pending  buffers    memory  history  margin
double buffer                 30          0        0        2  15.8 MiB        -       -
queue                         29          0        1        3  23.7 MiB        -       -
mailbox                       14         16        0        3  23.7 MiB        -       -
double buffer, late start     30          0        0        2  15.8 MiB        3       4
queue, late start             29          0        1        3  23.7 MiB        3       0
