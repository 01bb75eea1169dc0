import ./samples { drops_of, jar_of }

test "exactly half a jar isn't mostly one flower" {
  expect jar_of([(:sunspur, 15), (:fenstar, 15)]).price() == 60
  expect jar_of([(:sunspur, 14), (:fenstar, 16)]).price() == 90
}

test "a prize takes 24 drops, which needn't be together" {
  expect jar_of([(:sunspur, 20), (:fenstar, 7), (:sunspur, 3)]).price() == 90
  expect jar_of([(:sunspur, 20), (:fenstar, 6), (:sunspur, 4)]).price() == 120
}

test "a jar that's left unfinished needs as many drops for a grade as any other" {
  expect jar_of([(:duskbell, 15)]).price() == 30
  expect jar_of([(:duskbell, 16)]).price() == 48
}

test "a jar's name goes by its proportions, and then by its grade" {
  expect jar_of([(:duskbell, 1)]).name() == "Plain Duskbell"
  expect jar_of([(:sunspur, 14), (:duskbell, 15)]).name() == "Plain Duskbell"
  expect jar_of([(:sunspur, 15), (:duskbell, 15)]).name() == "Wildflower honey"
  expect jar_of([(:sunspur, 4), (:duskbell, 3), (:fenstar, 1)]).name() == "Wildflower honey"
  expect jar_of([(:sunspur, 14), (:duskbell, 16)]).name() == "Mostly Duskbell"
  expect jar_of([(:duskbell, 24)]).name() == "Prize Duskbell"
}

test "honey from one flower has that flower's color" (flower: Flower) {
  expect jar_of([(flower, 7)]).color() == flower.honey
}

test "a blend's color is weighed by its drops" {
  // Red is (20 × 246 + 10 × 112) / 30, which is 201.3.
  expect jar_of([(:sunspur, 20), (:duskbell, 10)]).color()
    == Color { red: 201, green: 126, blue: 34 }
}

test "a jar's flowers are listed from the most drops to the fewest" {
  jar = jar_of([(:moonclover, 2), (:fenstar, 9), (:duskbell, 5)])
  expect jar.flowers() == [:fenstar, :duskbell, :moonclover]
  expect jar_of([]).leader() is none
}

test "the open jar has what the full ones couldn't hold" {
  expect open_jar(jar_of([(:sunspur, 60)]).drops, :left) == Jar {}
  expect open_jar(jar_of([(:sunspur, 61), (:fenstar, 2)]).drops, :left)
    == jar_of([(:sunspur, 1), (:fenstar, 2)])
}

test "each side fills its own jars, which stand in the order they filled, before the open ones" {
  drops = drops_of([(:sunspur, 20, :left), (:fenstar, 33, :right), (:duskbell, 12, :left)])
  expect fill_jars(drops).map(jar => (jar.name(), jar.drops.size))
    == [("Prize Fenstar", 30), ("Mostly Sunspur", 30), ("Plain Duskbell", 2), ("Plain Fenstar", 3)]
  expect open_jar(drops, :left).drops == drops_of([(:duskbell, 2, :left)])
  expect open_jar(drops, :right).drops == drops_of([(:fenstar, 3, :right)])
  expect earnings(drops) == 120 + 90 + 4 + 6
}

test "a jar can still reach 4 coins with 6 stray drops, and 3 with 14" {
  rates = [6, 7, 14].map(strays => jar_of([(:sunspur, 15), (:fenstar, strays)]).best_rate())
  expect rates == [4, 3, 3]
  expect jar_of([(:sunspur, 8), (:fenstar, 8), (:duskbell, 7)]).best_rate() == 2
}
