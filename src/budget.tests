test "a START needs both a place and the memory for it" {
  budget = Budget { max_services: 2, memory: 1 << 30 }
  expect budget.has_place(typist_count: 1, free_memory: 41 << 20)
  expect not budget.has_place(typist_count: 2, free_memory: 900 << 20)
  expect not budget.has_place(typist_count: 0, free_memory: 40 << 20)
}

test "a feed grows while there's memory free, until feeds have a quarter of the budget" {
  budget = Budget { max_services: 10, memory: 400 << 20 }
  expect budget.room_to_grow(1, typist_count: 1, free_memory: 261 << 20) is not none
  expect budget.room_to_grow(1, typist_count: 1, free_memory: 260 << 20) is none
  expect budget.room_to_grow(1, typist_count: 9, free_memory: 1000) is none
}
