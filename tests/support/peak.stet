// Logs how long a call took, and fails if the program's peak memory has passed the limit.

import unix

// These make 3 GB for 50 million. The allocator keeps some freed memory, whatever the roll's size.
const max_bytes_each = 58
const spare_bytes = 100_000_000

data TooMuchMemory { megabytes: Int }

pub fn check(name: Str, start: MonotonicTime, count: Size) {
  time = Clock.monotonic() - start
  :ok(_, _, peak) = Process.resource_usage() else panic("the peak memory isn't known")
  Log.line("{name}: {time.ms()} ms, and the peak so far is {peak / 1_000_000} MB")
  if peak >= max_bytes_each * count + spare_bytes {
    fail TooMuchMemory { megabytes: peak / 1_000_000 }
  }
}
