Recording: 6 frames, drawn in 3600000.00 ms on average
Display: 59.999 Hz (a refresh every 16.67 ms), 1920x1080, 4 bytes a pixel

arrangement                        delay          worst         freeze   judder           repeated   limit
double buffer              3600010.00 ms  3600010.00 ms  3600010.00 ms  0.00 ms  1079980 (100.00%)  missed
queue                      3600007.22 ms  3600013.33 ms  3600010.00 ms  8.00 ms  1079977 (100.00%)  missed
mailbox                    3600007.22 ms  3600013.33 ms  3600010.00 ms  8.00 ms  1079977 (100.00%)  missed
double buffer, late start  3600002.50 ms  3600010.00 ms  3600010.00 ms  1.80 ms  1079980 (100.00%)  missed
queue, late start          3600002.50 ms  3600010.00 ms  3600010.00 ms  1.80 ms  1079979 (100.00%)  missed

arrangement                shown  discarded  pending  buffers    memory
double buffer                  6          0        0        2  15.8 MiB
queue                          6          0        0        3  23.7 MiB
mailbox                        6          0        0        3  23.7 MiB
double buffer, late start      6          0        0        2  15.8 MiB
queue, late start              6          0        0        3  23.7 MiB
