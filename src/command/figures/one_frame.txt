Recording: 1 frame, drawn in 400.00 ms on average
Display: 60 Hz (a refresh every 16.67 ms), 1920x1080, 1 byte a pixel

arrangement                    delay      worst    freeze   judder   repeated  limit
double buffer              400.00 ms  400.00 ms  16.67 ms  0.00 ms  0 (0.00%)    met
queue                      400.00 ms  400.00 ms  16.67 ms  0.00 ms  0 (0.00%)    met
mailbox                    400.00 ms  400.00 ms  16.67 ms  0.00 ms  0 (0.00%)    met
double buffer, late start  400.00 ms  400.00 ms  16.67 ms  0.00 ms  0 (0.00%)    met
queue, late start          400.00 ms  400.00 ms  16.67 ms  0.00 ms  0 (0.00%)    met

arrangement                shown  discarded  pending  buffers   memory
double buffer                  1          0        0        2  4.0 MiB
queue                          1          0        0        3  5.9 MiB
mailbox                        1          0        0        3  5.9 MiB
double buffer, late start      1          0        0        2  4.0 MiB
queue, late start              1          0        0        3  5.9 MiB
