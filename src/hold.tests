import ./catalog { Catalog }
import ./order { Carton }
import ./samples { carton, container, piece }

fn shape_of(described: Carton) -> Shape { Catalog.new([piece("any", 1, [described])]).shapes[0] }

fn Hold.next_site(edit self) -> Site {
  @site(@next_space(:front_first) else panic("no space")) else panic("no floor")
}

test "a block stops growing where it would crush its own cartons" {
  shape = shape_of(Carton { ..carton(100, 100, 100), max_load: 2000 })
  var hold = Hold.new(container(200, 300, 500), [shape])
  expect hold.add_block(hold.next_site(), shape, Block { long: 2, wide: 3, high: 5 }) == 18
  expect hold.stack.to_cargo().placements.all(placement => placement.box.top() <= 300)
}

test "a block moves away from its space's corner to find support" {
  (table, lamp) = (shape_of(carton(300, 300, 400)), shape_of(carton(100, 100, 100)))
  var hold = Hold.new(container(1000, 1000, 500), [table, lamp])
  expect hold.restore(table.at(450, 250, 0))

  site = hold.site(Cuboid { x: 0, y: 0, z: 400, length: 1000, width: 1000, height: 100 })
    else panic("no floor")
  expect site.might_carry(lamp)
  expect not site.might_carry(shape_of(carton(500, 500, 100)))
  expect hold.add_block(site, lamp, Block { long: 4, wide: 4, high: 1 }) == 9
}

test "the top of a fragile carton is no site" {
  mirror = shape_of(Carton { ..carton(100, 100, 100), max_load: 0 })
  var hold = Hold.new(container(100, 100, 200), [mirror])
  expect hold.restore(mirror.at(0, 0, 0))
  expect hold.site(hold.next_space(:front_first) else panic("no space")) is none
}
