test "left alone, the book tells one tale and starts another" {
  var book = Book()
  for _ in 0..110 {  // A telling takes about 80 seconds.
    book.obey(:point(Pointer { at: shading.vec2(0.5, 0.5), is_pressed: false }))
    book.pass_time(1)
  }

  expect book.seed == 2 and book.report().is_watching and not book.report().is_won
}

test "a press takes the tale over, and it can be handed back" {
  var book = Book()
  book.obey(:point(Pointer { at: shading.vec2(0.5, 0.5), is_pressed: true }))
  book.obey(:point(none))
  book.pass_time(100)
  expect book.world.plant.joints.size < 700 and book.report().tool == :can

  book.obey(:choose(:mouse))
  book.obey(:watch(true))
  for _ in 0..60 { book.pass_time(1) }
  expect book.seed == 2
}
