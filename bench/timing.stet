// Times a job and checks its outcome, for the programs in this folder. test/large.sh runs them all.

pub data WrongAnswer { job: Text }
pub data TooSlow { job: Text }

pub data Timed<Answer> { job: Text, answer: Answer, time: Duration }

// Does a job, and prints how long it took.
pub fn timed<Answer, E>(job: Str, work: fn() -> Answer fails E) -> Timed<Answer> {
  start = Clock.monotonic()
  answer = work()
  time = Clock.monotonic() - start
  Console.print("{job}: {time}")
  Timed { job, answer, time }
}

pub fn Timed.check_answer(self, is_right: Bool) {
  if not is_right { fail WrongAnswer { job: @job } }
}

pub fn Timed.check_time(self, limit: Duration) {
  if @time > limit { fail TooSlow { job: @job } }
}
