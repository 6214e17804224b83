Recording: 6 frames, drawn in 4.83 ms on average
Display: 100 Hz (a refresh every 10.00 ms), 1920x1080, 4 bytes a pixel

arrangement                   delay     worst    freeze   judder    repeated   limit
double buffer              10.00 ms  10.00 ms  10.00 ms  0.00 ms   0 (0.00%)     met
queue                      15.00 ms  18.00 ms  10.00 ms  4.00 ms   0 (0.00%)     met
mailbox                     8.33 ms  10.00 ms  10.00 ms  3.50 ms   0 (0.00%)     met
double buffer, late start   9.83 ms  13.00 ms  20.00 ms  1.40 ms  1 (14.29%)  missed
queue, late start           9.83 ms  13.00 ms  20.00 ms  1.40 ms  1 (14.29%)  missed

arrangement                shown  discarded  pending  buffers    memory  history  margin
double buffer                  6          0        0        2  15.8 MiB        -       -
queue                          3          0        3        5  39.6 MiB        -       -
mailbox                        3          3        0        3  23.7 MiB        -       -
double buffer, late start      6          0        0        2  15.8 MiB       10       0
queue, late start              6          0        0        3  23.7 MiB       10       0
