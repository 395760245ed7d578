// The browser's date, which moves on while the page stays open.
import locale
import tab
import time
import time { Date }

pub var date = read_the_clock()

// A phone's timers stop while it sleeps, so this doesn't just wait for midnight. It looks on every
// minute, and as the page comes back into view.
task follow_the_clock {
  restart on tab.visible

  loop {
    @date = read_the_clock()
    await sleep(1m - Duration.from_ms(Clock.now().ms().floor_mod(1m.ms())))
  }
}

fn read_the_clock() -> Date { locale.local_date(Clock.now()) else time.date(Clock.now()) }
