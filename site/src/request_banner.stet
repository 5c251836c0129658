// Tells someone that they've been asked to take a day.
import widgets/toasts
import ../../share/days
import ../../share/words
import ../../src/asks { Request }
import ./person { Face }
import ./take_dialog { ask_to_take }

pub view RequestBanner(request: Request) {
  live day = words.day(request.day)

  fn decline() {
    await Server.asks.decline(request.day, request.asker.id)
    toasts.show("You're marked as off on {@day}, so nobody will ask you again.")
  }

  <div class="row request">
    <Face person={request.sender}/>
    <p>
      <b>{request.sender.name}</b>
      " asks you to take "
      <b>{@day}</b>
      if request.sender.id != request.asker.id { " for {request.asker.name}" }
      ", for {words.points(days.points(request.day))}."
    </p>
    <div class="row end">
      <button
        class="primary small"
        aria-label="I'll take it, {@day}"
        on.click={ask_to_take(request.day, request.asker)}
      >
        "I'll take it"
      </button>
      <button class="small" aria-label="I can't, {@day}" on.click={await decline()}>
        "I can't"
      </button>
    </div>
  </div>
}
