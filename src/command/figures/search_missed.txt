Recording: 12 frames, drawn in 6.42 ms on average
Display: 100 Hz (a refresh every 10.00 ms), 1920x1080, 4 bytes a pixel

arrangement                   delay     worst    freeze    judder    repeated   limit
double buffer              14.17 ms  60.00 ms  60.00 ms   9.09 ms  5 (29.42%)  missed
queue                      29.56 ms  60.00 ms  30.00 ms  12.88 ms  2 (18.19%)  missed
mailbox                     5.00 ms  10.00 ms  50.00 ms   5.67 ms  4 (50.00%)  missed
double buffer, late start  10.75 ms  56.00 ms  60.00 ms   9.45 ms  5 (29.42%)  missed
queue, late start          10.75 ms  56.00 ms  60.00 ms   9.45 ms  5 (29.42%)  missed

arrangement                shown  discarded  pending  buffers    memory  history  margin
double buffer                 12          0        0        2  15.8 MiB        -       -
queue                          9          0        3        5  39.6 MiB        -       -
mailbox                        4          8        0        3  23.7 MiB        -       -
double buffer, late start     12          0        0        2  15.8 MiB        1       4
queue, late start             12          0        0        3  23.7 MiB        1       4
