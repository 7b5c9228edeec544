// Compares how long two jobs take, for the scripts that test speed.

// Panics unless a job takes at most three times as long as one that's like it. Scripts run side by
// side and can hold each other up, so it gets three tries.
pub fn check_as_fast<E>(what: Str, usual: fn() fails E, job: fn() fails E) fails E {
  for _ in 0..3 {
    (allowed, taken) = (time(usual) * 3, time(job))
    if taken <= allowed { return }
    Log.line("{what} took {taken}, where {allowed} is allowed")
  }

  panic("a job is too slow")
}

fn time<E>(job: fn() fails E) -> Duration fails E {
  start = Clock.monotonic()
  job()
  Clock.monotonic() - start
}
