Recording: 10 frames, drawn in 6.90 ms on average
Display: 100 Hz (a refresh every 10.00 ms), 1920x1080, 4 bytes a pixel

arrangement                   delay     worst    freeze   judder   repeated   limit
double buffer              11.00 ms  20.00 ms  20.00 ms  2.22 ms  1 (9.10%)  missed
queue                      17.78 ms  20.00 ms  10.00 ms  1.75 ms  0 (0.00%)     met
mailbox                     9.86 ms  15.00 ms  10.00 ms  3.67 ms  0 (0.00%)  missed
double buffer, late start  10.50 ms  19.25 ms  20.00 ms  2.44 ms  1 (9.10%)  missed
queue, late start          12.63 ms  19.25 ms  20.00 ms  1.97 ms  1 (9.10%)  missed

arrangement                shown  discarded  pending  buffers    memory  history  margin
double buffer                 10          0        0        2  15.8 MiB        -       -
queue                          9          0        1        3  23.7 MiB        -       -
mailbox                        7          3        0        3  23.7 MiB        -       -
double buffer, late start     10          0        0        2  15.8 MiB       30    2.25
queue, late start             10          0        0        3  23.7 MiB       30    2.25
