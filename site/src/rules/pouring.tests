import ./samples { drops_of }

const waiting = drops_of([
  (:fenstar, 4, :left), (:moonclover, 3, :left), (:sunspur, 2, :left), (:duskbell, 1, :left),
])

test "the left is poured before the right, and each side's own leader goes first" {
  poured = drops_of([(:duskbell, 5, :right), (:sunspur, 3, :left), (:moonclover, 1, :left)])
  expect pour_out(waiting, [:duskbell, :fenstar], poured) == drops_of([
    (:sunspur, 2, :left), (:moonclover, 3, :left), (:duskbell, 1, :right), (:fenstar, 4, :right),
  ])
}

test "a flower that leads the other jar, or one that's been sealed, has to wait its turn" {
  poured = drops_of([(:duskbell, 30, :left), (:sunspur, 3, :right)])
  expect pour_out(waiting, [], poured) == waiting
}

test "a pouring can only name flowers that brought drops" {
  expect flowers_in(waiting) == [:moonclover, :duskbell, :sunspur, :fenstar]
  expect suits([], waiting) and suits(flowers_in(waiting), waiting)
  expect not suits([:sunspur, :blushwort], waiting)
}

test "the jars after a pouring leave out those that were already on the shelf" {
  poured = drops_of([(:duskbell, 30, :left), (:sunspur, 29, :right)])
  expect jars_after(waiting, [:sunspur], poured).map(jar => (jar.name(), jar.price()))
    == [("Prize Sunspur", 120), ("Wildflower honey", 16), ("Plain Sunspur", 2)]
}
