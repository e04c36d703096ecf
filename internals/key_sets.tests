import random

type Order = ascending | descending | shuffled

fn arrange(size: Size, order: Order, edit rng: random.Rng) -> List<Int> {
  var numbers = List.filled_by(size, i => i)
  if order is :descending { numbers.reverse() }
  if order is :shuffled { rng.shuffle(edit numbers) }
  numbers
}

// Fills two sets that share their nodes, empties most of them, and does both again.
fn check_sets<K: Packed>(size: Size, adding: Order, removing: Order, seed: Int) {
  var sets = KeySets<K>.new(2, proof_only(size))
  var rng = random.new(seed)
  var models = List.filled(2, List<Int>())
  for round in 0..4 {
    is_adding = round % 2 == 0
    for number in arrange(size, if is_adding { adding } else { removing }, edit rng) {
      set = u32(number % 3 % 2)
      edit model = models[set]
      at = model.partition_point(each => each < number)
      if is_adding and model.get(at) != number {
        sets.begin_change(set, proof_only(u32(number)), K.pack(number, 1, 4), 1)
        sets.finish_inserting()
        model.insert(at, number)
      } else if not is_adding and (round == 3 or rng.chance(0.9)) {
        sets.begin_change(set, proof_only(u32(number)), K.pack(number, 1, 4), -1)
        sets.finish_removing()
        model.remove(at)
      }

      head = sets.heads[set]
      expect head.count == model.size
      expect head.first == (model.first().map(first => K.pack(first, 1, 4)) else K.absent())
      expect model.last_items(1).all(last => K.pack(last, 1, 4) <= head.ceiling)
      for limit in [number, rng.between(-1, size)] {
        count = sets.count_through(set, K.pack(limit, 1, 4))
        expect count == model.partition_point(each => each <= limit)
        next = model.get(model.partition_point(each => each < limit))
        expect sets.first_from(set, K.pack(limit, 1, 4))
          == (next.map(found => K.pack(found, 1, 4)) else K.absent())
      }
    }
  }

  // Nothing has leaked.
  expect sets.pool.used_count() == 2
}

test "sets agree with sorted lists" (adding: Order, removing: Order, seed: Int) {
  check_sets<Int>(seed.floor_mod(400), adding, removing, seed)
  check_sets<i128>(seed.floor_mod(100), adding, removing, seed)
}

test "so do sets of several levels" { check_sets<Int>(6000, each(Order.all), each(Order.all), 1) }

test "a key keeps its distance and node, at the limits of its type" {
  span = (1 << 41) - 1
  expect keys.fit_int(span, 20) and not keys.fit_int(span + 1, 20)
  detour = Int.pack(span, (1 << 20) - 1, 20).farther(span, 20)
  expect detour.unpack(20) == (2 * span, (1 << 20) - 1) and detour < Int.absent()
  expect Int.absent().farther(span, 20) > Int.absent()

  most = Int.max_value()
  expect i128.pack(most, 1 << 29, 30).unpack(30) == (most, 1 << 29)
  expect i128.pack(most, 1 << 29, 30).farther(most, 30) < i128.absent()
}
