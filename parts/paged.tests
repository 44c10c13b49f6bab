import sim

const page_bits = 12
const page_size = 1 << page_bits

type Step = push(u8) | grow_by(u16) | swap_remove(u16) | remove_many(u16)
type Steps = List<Step> where it.size <= 12

test "it behaves like a List" (steps: Steps) {
  var paged = Paged<Int, page_bits>.new(), model = List<Int>()
  for step in steps {
    match step {
      :push(count) => for _ in 0..Int(count) {
        paged.push(model.size)
        model.push(model.size)
      }
      :grow_by(count) => {
        size = model.size + Int(count) % (3 * page_size)
        paged.grow_to(size, -model.size)
        model.grow_to(size, -model.size)
      }
      :swap_remove(pick) => if model.size > 0 {
        index = Int(pick) % model.size
        paged.swap_remove(index)
        model.swap_remove(index)
      }
      :remove_many(count) => for _ in 0..min(Int(count), model.size) {
        paged.swap_remove(0)
        model.swap_remove(0)
      }
    }

    expect paged.size == model.size
  }

  expect List.filled_by(paged.size, index => paged.at(index)) == model
  expect paged.get(paged.size) is none
}

fn numbers(size: Size) -> Paged<Int, page_bits> {
  var paged = Paged<Int, page_bits>.new()
  for n in 0..size { paged.push(n) }
  paged
}

test "removing items frees their pages, one at a time" {
  var paged = numbers(3 * page_size)
  while paged.size > 0 {
    paged.swap_remove(0)
    expect paged.pages.size * page_size <= paged.size + page_size * 3 / 2
  }

  expect paged.pages.size == 1
}

test "a size that wavers at a page's edge allocates nothing" {
  var paged = numbers(page_size + 1)
  allocated = sim.bytes_allocated(() => {
    for _ in 0..3 { paged.swap_remove(0) }
    for n in 0..3 { paged.push(n) }
  })

  expect allocated == 0
}

test "a page is freed once all of it has been passed" {
  var paged = numbers(2 * page_size)
  paged.free_passed(0, page_size - 1)
  expect paged.get(0) == 0
  paged.free_passed(page_size - 1, page_size)
  expect paged.get(page_size - 1) is none and paged.get(page_size) == page_size
}

pub fn pages_of<T: Owned, bits>(paged: Paged<T, bits>) -> Size { paged.pages.size }

test "freeing the last page keeps the items before it" {
  var paged = numbers(page_size + 1)
  expect paged.free_page()
  expect paged.size == page_size and paged.get(page_size - 1) == page_size - 1
  expect paged.free_page()
  expect not paged.free_page()
}
