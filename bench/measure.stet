// Measures time and memory, for the benchmarks and for the scripts in test/.
import unix { Process }

// Returns the most memory that the program has taken so far, in bytes.
pub fn peak_memory() -> Int {
  :ok(_, _, bytes) = Process.resource_usage() else panic("the peak memory is unknown")
  bytes
}

pub data Timer { total: Duration = 0us, slowest: Duration = 0us, count: Int = 0 }

pub fn Timer.time<E>(edit self, work: fn() fails E) fails E {
  start = Clock.monotonic()
  work()
  taken = Clock.monotonic() - start
  @total += taken
  @slowest = max(@slowest, taken)
  @count += 1
}

// Prints the mean and the slowest time, unless nothing was timed.
pub fn Timer.print(self, name: Str) {
  if @count == 0 { return }
  mean = @total.micros() * 1000 / @count
  Console.print("{name.pad_end(20)}mean {mean} ns, slowest {@slowest.micros()} us")
}
