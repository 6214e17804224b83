Recording: 16 frames, drawn in 4.00 ms on average
Display: 60 Hz (a refresh every 16.67 ms), 3840x2160, 8 bytes a pixel

arrangement                   delay     worst    freeze   judder   repeated    limit
double buffer              16.67 ms  16.67 ms  16.67 ms  0.00 ms  0 (0.00%)      met
queue                      32.02 ms  33.33 ms  16.67 ms  1.19 ms  0 (0.00%)  too big
mailbox                     6.17 ms  10.00 ms  16.67 ms  3.44 ms  0 (0.00%)  too big
double buffer, late start  10.15 ms  19.67 ms  33.33 ms  0.91 ms  1 (5.89%)      met
queue, late start          10.15 ms  19.67 ms  33.33 ms  0.91 ms  1 (5.89%)  too big

arrangement                shown  discarded  pending  buffers     memory  history  margin
double buffer                 16          0        0        2  126.6 MiB        -       -
queue                         15          0        1        3  189.8 MiB        -       -
mailbox                        4         12        0        3  189.8 MiB        -       -
double buffer, late start     16          0        0        2  126.6 MiB       10       0
queue, late start             16          0        0        3  189.8 MiB       10       0
