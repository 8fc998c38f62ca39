// Keeps each driver to one connection. A dropped link can look open for a long time, so the newest
// connection wins. That's the one that was opened last, since an older one's hello may come later.
import tasks
import ./messages { Name }

const reconnected = tasks.Notify.new()

pub shared port Links = Registry { next_number, open, close, is_newest }

pub type Registry { opened: Int = 0, newest: Map<Text, Int> = Map() }

pub fn new() -> Registry { Registry {} }

unique type Link { driver: Text, number: Int } cleanup Links.close(driver, number)

// Each connection takes a number as soon as it's opened.
fn Registry.next_number(edit self) -> Int {
  @opened += 1
  @opened
}

// Returns none if the driver already has a newer connection.
fn Registry.open(edit self, driver: Str, number: Int) -> Link? {
  if @newest.get(driver) is some(newest) and newest > number { return none }
  @newest[driver] = number
  reconnected.derive_from_text(driver).wake_all()
  Link { driver, number }
}

fn Registry.close(edit self, driver: Str, number: Int) {
  if @is_newest(driver, number) { @newest.swap_remove(driver) }
}

fn Registry.is_newest(self, driver: Str, number: Int) -> Bool { @newest.get(driver) == number }

// Runs `work` as the driver's connection unless there's a newer one, and cancels it if one comes.
pub fn until_replaced<E>(driver: Name, number: Int, work: fn() fails E) {
  link = Links.open(driver, number) else return
  tasks.cancel_when(work, () => {
    _ = reconnected.derive_from_text(driver)
      .wait_until(forever, () => not Links.is_newest(driver, link.number))
  })
}
