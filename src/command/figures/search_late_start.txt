Recording: 16 frames, drawn in 4.46 ms on average
Display: 100 Hz (a refresh every 10.00 ms), 1920x1080, 4 bytes a pixel

arrangement                   delay     worst    freeze   judder   repeated   limit
double buffer              10.00 ms  10.00 ms  10.00 ms  0.00 ms  0 (0.00%)     met
queue                      18.53 ms  20.00 ms  10.00 ms  0.71 ms  0 (0.00%)     met
mailbox                     7.48 ms  12.60 ms  10.00 ms  2.69 ms  0 (0.00%)  missed
double buffer, late start   5.31 ms  10.00 ms  10.00 ms  0.66 ms  0 (0.00%)     met
queue, late start           5.31 ms  10.00 ms  10.00 ms  0.66 ms  0 (0.00%)     met

arrangement                shown  discarded  pending  buffers    memory  history  margin
double buffer                 16          0        0        2  15.8 MiB        -       -
queue                         15          0        1        3  23.7 MiB        -       -
mailbox                        8          8        0        3  23.7 MiB        -       -
double buffer, late start     16          0        0        2  15.8 MiB        1     0.5
queue, late start             16          0        0        3  23.7 MiB        1     0.5
