import ./geometry { fingertip }
import ./marks { braille_width }
import ./pages { Paper }

fn grid_with_every_box(paper: Paper) -> Grid {
  var grid = Grid.new(paper)
  for seat in grid.seats() { grid.add_box(seat) }
  grid
}

test "neighbors are joined by a straight line" {
  var grid = grid_with_every_box(:braille)
  seats = grid.seats()
  route = add(edit grid, seats[3], seats[4], braille_width(2)) else panic("no route")
  expect route.nodes.size == 5 and route.nodes.all(node => node.y == route.nodes[0].y)
}

test "a number leaves room for a second straight line" {
  var grid = grid_with_every_box(:braille)
  seats = grid.seats()
  neighbor = seats[each(1, 3, 5, 7)]
  for (from, to) in [(seats[4], neighbor), (neighbor, seats[4])] {
    expect add(edit grid, from, to, braille_width(3)) is some(route) and route.nodes.size == 5
  }
}

test "any two seats can be joined on a sheet with no lines, even with a number of five digits" {
  empty = grid_with_every_box(each(Paper.all))
  width = braille_width(each(2..=6))
  for from in empty.seats() {
    for to in empty.seats().filter(seat => seat != from) {
      var grid = copy empty
      expect add(edit grid, from, to, width) is not none
    }
  }
}

test "a number that's too wide to go between neighbors fits beside a longer line" {
  var grid = grid_with_every_box(each(Paper.all))
  seats = grid.seats()
  width = braille_width(each(7..=12))
  var beside = copy grid
  if add(edit beside, seats[0], seats[1], width) is some(route) { expect route.nodes.size > 5 }
  expect add(edit grid, seats[0], seats[seats.size - 1], width) is not none
}

test "a line that would have to cross is refused" {
  var grid = grid_with_every_box(:braille)
  seats = grid.seats()
  top = seats[0].corner.moved(:east, 4 * pitch)
  grid.occupy(List.filled_by(13, row => top.moved(:south, row * pitch)))
  expect add(edit grid, seats[0], seats[1], braille_width(2)) is none
}

test "routes join their seats, share no node and keep off each other's numbers" (
  paper: Paper,
  wishes: List<(u8, u8)>,
) {
  var grid = grid_with_every_box(paper), made = List<Route>()
  seats = grid.seats()
  for (a, b) in wishes {
    from = seats[Int(a) % seats.size]
    to = seats[Int(b) % seats.size]
    if from == to { continue }
    route = add(edit grid, from, to, braille_width(3)) else continue
    nodes = route.nodes
    expect from.outline().has(nodes[0]) and to.outline().has(nodes[nodes.size - 1])
    for index in 1..nodes.size { expect nodes[index - 1].distance_to(nodes[index]) == pitch }
    for other in made {
      expect not nodes.any(node => other.nodes.has(node))
      expect route.label.is_apart_from(other.label, fingertip)
    }

    made.push(route)
  }
}
