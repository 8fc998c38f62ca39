// Whatever its routes are like, and however they're emptied, the built relay gets its room back.
import ../test/support/filling { Shape }
import ../test/support/refilling { Ending, check_room_comes_back }

// Each shape, with about how many of its stops a fresh relay takes in 32 MiB.
const shapes: List<(Shape, Int)> = [
  (Shape { stops: 140, address_size: 40, name_size: 3 }, 43_000),
  (Shape { stops: 10, address_size: 40, name_size: 2 }, 100_000),
  (Shape { stops: 50, address_size: 1 }, 40_000),
  (Shape { stops: 100, address_size: 500 }, 10_000),
  (Shape { stops: 1, address_size: 500 }, 9_500),
]

fn main() {
  for (shape, usual) in shapes {
    accepted = check_room_comes_back(shape, Ending.all)
    if (accepted - usual).abs() > usual / 6 {
      panic("a fresh relay took {accepted} stops, and not about {usual}")
    }
  }
}
