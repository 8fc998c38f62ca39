// Keeps each driver to one connection. A dropped link can look open for a long time, so the newest
// connection wins.
import tasks
import ./routes { Name }

const reconnected = tasks.Notify.new()

pub shared port Links = Registry { open, close, is_newest }

pub type Registry { opened: Int = 0, newest: Map<Text, Int> = Map() }

pub fn new() -> Registry { Registry {} }

unique type Link { driver: Text, number: Int } cleanup Links.close(driver, number)

fn Registry.open(edit self, driver: Str) -> Link {
  @opened += 1
  @newest[driver] = @opened
  reconnected.derive_from_text(driver).wake_all()
  Link { driver, number: @opened }
}

fn Registry.close(edit self, driver: Str, number: Int) {
  if @is_newest(driver, number) { @newest.swap_remove(driver) }
}

fn Registry.is_newest(self, driver: Str, number: Int) -> Bool { @newest.get(driver) == number }

// Runs `work` as the driver's connection, and cancels it if a newer one comes.
pub fn until_replaced<E>(driver: Name, work: fn() fails E) {
  link = Links.open(driver)
  tasks.cancel_when(work, () => {
    _ = reconnected.derive_from_text(driver)
      .wait_until(forever, () => not Links.is_newest(driver, link.number))
  })
}
