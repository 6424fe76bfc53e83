// The address names the cake, so that a link or the Back button can return to it.
import locale
import router
import ./baker { CakeNumber, Order }
import ./calendar

// An address with no number names this cake. It stays, so midnight doesn't take away one in play.
var opened_on = todays_number()

pub live order = calendar.read_order(router.query("tin"), router.query("cake"), @opened_on)

pub var today = @opened_on

// One long wait for midnight would run late on a device that had been asleep.
task follow_the_calendar {
  loop {
    await sleep(1m)
    @today = todays_number()
  }
}

pub fn link(order: Order) -> Href { "?tin={order.tin.name}&cake={order.number}" }

pub fn go_to(order: Order) { router.push(link(order)) }

pub fn go_to_number(number: CakeNumber) { go_to(Order { ..@order, number }) }

pub fn go_to_today() {
  @today = todays_number()
  go_to_number(@today)
}

fn todays_number() -> CakeNumber {
  locale.local_date(Clock.now()).map(day => calendar.number_on(day)) else 1
}
