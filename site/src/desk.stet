// The page's state. What the secretary has entered is saved in her browser, and the register
// follows it.
import locale
import storage
import time
import time { Date }
import ./example { example }
import ./reading/written_dates { DateOrder }
import ./register { Register }

live saved = storage.slot("roll-call", example)

pub live sources = @saved.value
pub live register = Register(@sources)

pub fn today() -> Date { locale.local_date(Clock.now()) else time.date(Clock.now()) }

pub fn set_replies(text: Str) { @saved.change(it => it.replies = text) }

pub fn set_roster(text: Str) { @saved.change(it => it.roster = text) }

pub fn set_rehearsals(text: Str) {
  listed_on = today()
  @saved.change(it => {
    it.rehearsals = text
    it.listed_on = listed_on
  })
}

pub fn set_order(order: DateOrder) { @saved.change(it => it.order = order) }
