Recording: 16 frames, drawn in 7.50 ms on average
Display: 60 Hz (a refresh every 16.67 ms), 1920x1080, 4 bytes a pixel

arrangement                   delay     worst    freeze   judder    repeated   limit
double buffer              18.75 ms  50.00 ms  50.00 ms  4.44 ms  2 (11.12%)  missed
queue                      32.22 ms  50.00 ms  33.33 ms  5.24 ms   1 (6.25%)  missed
mailbox                    10.00 ms  18.33 ms  50.00 ms  6.33 ms  2 (25.00%)  missed
double buffer, late start   9.27 ms  55.00 ms  66.67 ms  7.44 ms  3 (15.79%)  missed
queue, late start           9.27 ms  55.00 ms  66.67 ms  7.44 ms  3 (15.79%)  missed

arrangement                shown  discarded  pending  buffers    memory  history  margin
double buffer                 16          0        0        2  15.8 MiB        -       -
queue                         15          0        1        3  23.7 MiB        -       -
mailbox                        6         10        0        3  23.7 MiB        -       -
double buffer, late start     16          0        0        2  15.8 MiB        1       0
queue, late start             16          0        0        3  23.7 MiB        1       0
