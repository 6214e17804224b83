Recording: 6 frames, drawn in 4.17 ms on average
Display: 100 Hz (a refresh every 10.00 ms), 1024x512, 8 bytes a pixel

arrangement                   delay     worst    freeze   judder    repeated   limit
double buffer              11.67 ms  20.00 ms  20.00 ms  4.00 ms  1 (14.29%)     met
queue                      16.60 ms  20.00 ms  10.00 ms  3.75 ms   0 (0.00%)     met
mailbox                     6.50 ms   7.00 ms  20.00 ms  1.00 ms  1 (33.34%)  missed
double buffer, late start   9.83 ms  23.00 ms  30.00 ms  8.00 ms  2 (25.00%)     met
queue, late start          11.00 ms  23.00 ms  30.00 ms  8.50 ms  2 (28.58%)  missed

arrangement                shown  discarded  pending  buffers    memory
double buffer                  6          0        0        2   8.0 MiB
queue                          5          0        1        3  12.0 MiB
mailbox                        2          4        0        3  12.0 MiB
double buffer, late start      6          0        0        2   8.0 MiB
queue, late start              5          0        1        3  12.0 MiB
