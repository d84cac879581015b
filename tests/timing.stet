// Times the jobs of the scripts in test/.

// Does the work, and prints how long it took. It panics if there's a limit and that was over it.
pub fn timed<T, E>(label: Str, work: fn() -> T fails E, limit: Duration? = none) -> T fails E {
  start = Clock.monotonic()
  answer = work()
  taken = Clock.monotonic() - start
  Console.print("{label}: {taken}")
  if limit is some(most) and taken > most { panic("{label} took {taken}, which is over {most}") }
  answer
}
