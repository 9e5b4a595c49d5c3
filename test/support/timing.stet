import unix { Process }

// Returns what some work gives, and how many milliseconds of processor time it took. Unlike the
// time on a clock, that doesn't grow while other programs have the processor.
pub fn timed<T, E>(work: fn() -> T fails E) -> (T, Int) fails E {
  start = cpu_ms()
  answer = work()
  (answer, cpu_ms() - start)
}

fn cpu_ms() -> Int { Process.read_clock(:thread) / 1_000_000 }
