// The room that the built relay has for new stops depends on what it holds, and not on what it has
// held. slow/room.stet tries more shapes of route, and more ways of emptying them.
import ./support/filling { Shape }
import ./support/refilling { check_room_comes_back }

fn main() {
  _ = check_room_comes_back(Shape { stops: 40, address_size: 500 }, [:delivered])
}
