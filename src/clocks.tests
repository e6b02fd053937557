import ./windows { window_of }
import /test/service { Allocator, Service }

// How far the worst offset is from the truth. Events are 100 apart.
fn worst_error(service: Service) -> Int {
  run = service.run(1)
  var window = window_of(run.logs), clocks = Clocks.new()
  _ = clocks.correct(edit window, Live.new(), 1.0)
  errors = List.filled_by(
    run.skews.size,
    thread => window.offsets[thread] + run.skews[thread] - run.skews[0],
  )
  errors.map(error => error.abs()).max() else 0
}

test "finds each offset to within an event or two, however large it is" {
  // If fresh blocks only pass from producers to consumers, nothing shows how late a consumer is.
  (allocator, has_producers) = each(
    (Allocator.pooled, false),
    (Allocator.pooled, true),
    (Allocator.packed, false),
    (Allocator.packed, true),
    (Allocator.fresh, false),
  )

  skew = each(5000, 1_000_000_000_000)
  expect worst_error(Service { allocator, has_producers, blocks_per_thread: 5, skew }) <= 200
}

test "finds the offsets through jitter and gaps" {
  expect worst_error(Service { events: 4000, skew: 50_000, jitter: 500, gap_chance: 0.005 }) <= 200
}

test "leaves true clocks alone, though sliding them apart would hide their jitter" {
  expect worst_error(Service { events: 8000, handoff: 0.0, jitter: 2000 }) <= 200
}
