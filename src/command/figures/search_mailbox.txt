Recording: 10 frames, drawn in 2.00 ms on average
Display: 100 Hz (a refresh every 10.00 ms), 1920x1080, 4 bytes a pixel

arrangement                   delay     worst    freeze   judder   repeated  limit
double buffer              10.00 ms  10.00 ms  10.00 ms  0.00 ms  0 (0.00%)    met
queue                      18.78 ms  20.00 ms  10.00 ms  1.25 ms  0 (0.00%)    met
mailbox                     2.00 ms   2.00 ms  10.00 ms  0.00 ms  0 (0.00%)    met
double buffer, late start   7.40 ms  10.00 ms  10.00 ms  1.33 ms  0 (0.00%)    met
queue, late start           7.40 ms  10.00 ms  10.00 ms  1.33 ms  0 (0.00%)    met

arrangement                shown  discarded  pending  buffers    memory  history  margin
double buffer                 10          0        0        2  15.8 MiB        -       -
queue                          9          0        1        3  23.7 MiB        -       -
mailbox                        2          8        0        3  23.7 MiB        -       -
double buffer, late start     10          0        0        2  15.8 MiB        3       4
queue, late start             10          0        0        3  23.7 MiB        3       4
