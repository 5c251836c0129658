// Asks before a day is taken. `dialog.confirm` would go away with the day's card if someone else
// took the day first, while this stays to say who that was.
import time { Date }
import widgets/dialog
import widgets/toasts
import ../../share/days
import ../../share/words
import ../../src/covers
import ../../src/team { Teammate }

data Offer { day: Date, holder: Teammate }

var pending: Offer? = none

pub fn ask_to_take(day: Date, holder: Teammate) { @pending = Offer { day, holder } }

pub view TakeDialog() {
  // A question that was left by the browser's Back button shouldn't return with the screen.
  task start_closed { @pending = none }

  if @pending is some(offer) { <Question offer={offer} on.close={@pending = none}/> }
}

view Question(offer: Offer, on.close) {
  live day = words.day(offer.day)
  live points = words.points(days.points(offer.day))

  <dialog.AlertDialog aria-label="Take {@day}?" on.close={on.close()}>
    <form
      on.submit={
        await Server.covers.take_day(offer.day, offer.holder.id)
        toasts.show("{@day} is yours. You earned {@points}.", kind: :success)
        await on.close()
      }
    >
      <h2>"Take {@day} from {offer.holder.name}?"</h2>
      <p class="muted">
        "You'll be on call that day, and earn {@points}. "
        "To get out of it later, you'd need someone to take it from you."
      </p>
      <footer>
        <button type="button" on.click={on.close()}>"Cancel"</button>
        <button class="primary">"Take it"</button>
      </footer>
    </form>
  </dialog.AlertDialog>
}
