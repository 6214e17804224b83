// The arrangements, and the settings that each one is tried with.
import ./forecast { LateStart }
import ./swap_chain { BufferCount, Keeps }

// `buffers` is none where it's the queue's length, which is a setting.
pub table Arrangement | title: Str                  | buffers: BufferCount? | keeps: Keeps | starts_late: Bool {
  double              | "double buffer"             | 2                     | :every_frame | false
  queue               | "queue"                     | none                  | :every_frame | false
  mailbox             | "mailbox"                   | 3                     | :newest      | false
  late_double         | "double buffer, late start" | 2                     | :every_frame | true
  late_queue          | "queue, late start"         | none                  | :every_frame | true
}

// Whether --queue sets its number of buffers.
pub fn Arrangement.uses_queue_setting(self) -> Bool { @buffers is none }

// An arrangement, with just the settings that it uses.
pub data Trial { arrangement: Arrangement, buffers: BufferCount, late: LateStart? }
  where buffers == (arrangement.buffers else buffers), (late is not none) == arrangement.starts_late

pub fn Trial.new(arrangement: Arrangement, queue: BufferCount, late: LateStart) -> Trial {
  Trial {
    arrangement,
    buffers: arrangement.buffers else queue,
    late: if arrangement.starts_late { late } else { none },
  }
}
