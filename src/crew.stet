// Runs many small jobs that each need large buffers.
import cores
import parallel

type Job<T, S> { place: Size, item: T, tools: S? }
type Done<R, S> { place: Size, result: R, tools: S }

// `waiting` is in reverse order, and `idle` has the tools that no job is using.
type Agenda<T, R, S> {
  waiting: List<T>,
  started: Size = 0,
  idle: List<S> = [],
  results: List<(Size, R)> = [],
}

// Returns `run`'s result for each item, in order. A job is lent the tools of one that has ended,
// and only makes new ones if there are none, so there are no more of them than there are threads.
pub inline fn map<T: Owned, R: Owned, S: Owned>(
  take items: List<T>,
  make_tools: pure fn() -> S,
  run: pure fn(edit S, take T) -> R,
) -> List<R> {
  items.reverse()
  var finished = parallel.work_through(
    Agenda<T, R, S> { waiting: items },
    at_once: cores.count(),
    next: (edit agenda) => {
      item = try agenda.waiting.pop()
      agenda.started += 1
      Job<T, S> { place: agenda.started - 1, item, tools: agenda.idle.pop() }
    },
    run: (take job) => {
      var tools = (take job.tools) else make_tools()
      made = run(edit tools, take job.item)
      Done { place: job.place, result: made, tools }
    },
    finish: (edit agenda, take done) => {
      agenda.idle.push(take done.tools)
      agenda.results.push((done.place, take done.result))
    },
  )

  finished.results.sort_by_int(entry => entry.0)
  var results = List<R>()
  for (_, result) in take finished.results { results.push(result) }
  results
}
