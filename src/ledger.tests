import random
import ./live { Live }

fn view_of(calls: [Call]) -> View {
  View {
    picks: List.filled_by(calls.size, id => Pick { call: u32(id), index: 0 }),
    calls: calls.list(),
  }
}

// A few sizes reach into the next address, so some places are alone and some are crowded.
fn random_call(edit rng: random.Rng) -> Call {
  address = u64(8 * rng.below(24) + 2 * Int(rng.chance(0.02)))
  if rng.chance(0.5) { return Call { address, kind: :free } }
  Call { address, amount: if rng.chance(0.05) { 20 } else { u64(rng.below(9)) }, kind: :alloc }
}

test "agrees with playing each row on a heap, batch after batch" (seed: u8) {
  var rng = random.new(u64(seed)), ledger = Ledger.new(), heap = Live.new(), start = 0
  for _ in 0..8 {
    view = view_of(List.filled_by(60, _ => random_call(edit rng)))
    ledger.load(view.calls)
    kept = rng.below(60)
    var committed = copy heap
    for id, call in view.calls {
      if id == kept { committed = copy heap }
      block = heap.overlapping(call.extent())
      is_in_the_way =
        block is some(found) and (call.is_alloc() or found.extent.first != call.address)
      expect ledger.obstacle(view, id)
        == if is_in_the_way {
          block.map(found => Obstacle { address: found.extent.first, turn: found.value - start })
        } else {
          none
        }

      fits = if call.is_alloc() {
        heap.add(call.extent(), start + id) is none
      } else {
        heap.remove(call.address) is not none
      }

      expect (ledger.play_quickly(view, id, id + rng.below(2)) == 1 or ledger.play(view, id, id))
        == fits
    }

    ledger.undo(view, id => id < kept)
    ledger.commit(view, List.filled_by(kept, id => u32(id)))
    (heap, start) = (committed, start + kept)
    for address in 0..220 {
      byte = Extent.of_byte(u64(address))
      expect ledger.live.overlapping(byte) == heap.overlapping(byte)
    }
  }
}
