import tasks

// Most runs take under a second, and the slowest take 2 to 4. The limit is there to catch a call
// that has become many times slower.
const cpu_limit = 10s

// Prints how long a run takes. The run returns whether its store ended as it should.
pub fn time<E: Copy>(name: Str, run: concurrent fn() -> Bool fails E) fails E | tasks.StopReport {
  start = Clock.monotonic()
  limits = tasks.Limits { cpu: :total(cpu_limit) }
  if not tasks.isolated(limits, () => run()) { panic("a run ended with the wrong totals") }
  Console.print("{name}: {(Clock.monotonic() - start).ms()} ms")
}
